#!/bin/sh
# Builds the library for Go, and runs the Go tests against it.
set -eu

stet build --lib c riskbands.stet -o hosts/go/lib
readme=$PWD/README.md
cd hosts/go
go vet ./...
go test -count=1 ./...

# A job in another module can use the package as the README says, even if it vendors its modules.
package=$PWD
job=$(mktemp -d)
trap 'rm -rf "$job"' EXIT
cp cmd/signups/*.go "$job"
cd "$job"
go mod init job
go mod edit -require riskbands@v0.0.0 -replace "riskbands=$package"
go mod vendor
go test -count=1 .

# The README's example prints what the README shows.
block() { sed -n "/^\`\`\`$1\$/,/^\`\`\`\$/p" "$readme" | sed '1d;$d'; }
mkdir example
block go > example/main.go
go run ./example > printed
block text | diff - printed
