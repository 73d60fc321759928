#!/bin/sh
# README.md's first program runs in a new module by README.md's commands, and prints what it shows.
set -e

work=$(mktemp -d)
trap 'rm -rf "$work"' EXIT

# Prints README.md's first block that's fenced as this language.
first_block() {
  awk -v fence="\`\`\`$1" 'is_inside && $0 == "```" { exit } is_inside; $0 == fence { is_inside = 1 }' README.md
}

# This has its own copy of the package, since hosts.sh builds in go/ at the same time.
mkdir "$work/go" "$work/example"
for file in go/*; do
  if [ -f "$file" ]; then cp "$file" "$work/go"; fi
done
stet build makeroom.stet --lib c -o "$work/go/lib"

first_block go > "$work/example/main.go"
first_block sh | sed 's|PATH/TO|..|' > "$work/commands"
first_block text > "$work/expected"
test -s "$work/expected"

cd "$work/example"
sh -e "$work/commands" > "$work/printed"
diff "$work/expected" "$work/printed"
