#!/bin/sh
# Builds the library for Go, and runs the Go tests. It runs in the package's folder.
set -eu

stet build waitlist.stet --lib c -o hosts/go/waitlist/lib
cd hosts/go
go vet ./...
go test -race -count=1 ./...
