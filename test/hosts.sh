#!/bin/sh
# Builds the library for Go, and runs the Go tests.
set -e

stet build makeroom.stet --lib c -o go/lib
cd go
go vet ./...
go test -count=1 -race ./...
