#!/bin/sh
# Builds the library for Go, and runs the Go tests. It runs in the package's folder.
set -eu

stet build backyard.stet --lib c -o hosts/go/lib
cd hosts/go
go vet ./...
go test -count=1 -race ./...

# The demo also has to build in a module of its own, as a daemon would, and from a vendored copy.
package=$PWD
daemon=$(mktemp -d)
trap 'rm -rf "$daemon"' EXIT
cp demo/*.go "$daemon"
cd "$daemon"
go mod init daemon
go mod edit -require backyard@v0.0.0 -replace "backyard=$package"
go test -count=1 .
go mod vendor
go test -count=1 -mod=vendor .
