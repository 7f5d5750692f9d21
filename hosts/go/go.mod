module backyard

go 1.24
