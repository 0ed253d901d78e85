#!/bin/sh
# Builds the library for Go, and runs the Go tests. It runs in the package's folder.
set -e

stet build restate.stet --lib c -o hosts/go/lib
cd hosts/go
go vet ./...
go test -count=1 ./...

# The demo stands in for a job in a module of its own, which is set up as README.md says.
library=$PWD
job=$(mktemp -d)
trap 'rm -rf "$job"' EXIT
cp demo/*.go "$job"
cd "$job"
go mod init job
go mod edit -require restate@v0.0.0 -replace "restate=$library"
go test -count=1 .

# The job may vendor what it depends on, and then needs all that was built.
go mod vendor
diff -r "$library/lib" vendor/restate/lib
go test -count=1 -mod=vendor .
