#!/bin/sh
set -e

# Builds the library, and runs the Go tests against it.
stet build --lib c classlist.stet -o hosts/go/lib
cd hosts/go
go vet ./...
go test -count=1 ./...
