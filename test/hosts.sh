#!/bin/sh
# Builds the library, and runs the Go package's tests against it. It runs in the project's folder.
set -eu

stet build --lib c collator.stet -o hosts/go/lib
cd hosts/go
go vet ./...
go test -race -count=1 ./...
