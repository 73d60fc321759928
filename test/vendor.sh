#!/bin/sh
# A service that vendors its modules builds from its vendor folder alone, and gets the same answers.
set -e

work=$(mktemp -d)
trap 'rm -rf "$work"' EXIT

# This has its own copy of the package, since hosts.sh builds in go/ at the same time.
mkdir "$work/makeroom" "$work/service"
for file in go/*; do
  if [ -f "$file" ]; then cp "$file" "$work/makeroom"; fi
done
stet build makeroom.stet --lib c -o "$work/makeroom/lib"
cp go/demo/main.go go/demo/service.go "$work/service"

cd "$work/service"
go mod init service
go mod edit -require makeroom@v0.0.0 -replace makeroom="$work/makeroom"
go run . > "$work/expected"
test -s "$work/expected"

go mod vendor
rm -r "$work/makeroom"
go run -mod=vendor . > "$work/vendored"
diff "$work/expected" "$work/vendored"
