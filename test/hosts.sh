#!/bin/sh
# Builds the library for Go, and runs the Go tests. It runs in the package's folder.
set -e

# This build isn't proved, so it goes in a copy of hosts/go. A real job links what's in hosts/go/lib.
scratch=$(mktemp -d)
trap 'rm -rf "$scratch"' EXIT
library=$scratch/restate
cp -R hosts/go "$library"
rm -rf "$library/lib"
stet build restate.stet --lib c -o "$library/lib"

cd "$library"
go vet ./...
go test -count=1 ./...

# The demo stands in for a job in a module of its own, which is set up as README.md says.
mkdir "$scratch/job"
cp demo/*.go "$scratch/job"
cd "$scratch/job"
go mod init job
go mod edit -require restate@v0.0.0 -replace "restate=$library"
go test -count=1 .

# The job may vendor what it depends on, and then needs all that was built.
go mod vendor
diff -r "$library/lib" vendor/restate/lib
go test -count=1 -mod=vendor .
