#!/bin/sh
# Adds the package to a new program, which has to run the README's example and pass its own proofs
# without proving the package again. A `proved require` on a `pub` function would make it do that.
set -eu

package=$PWD
work=$(mktemp -d)
trap 'rm -rf "$work"' EXIT

stet new "$work/user" tool empty
cd "$work/user"
rm -f src/main.tests
stet add "$package" lab/quiet
sed -n '/^```stet$/,/^```$/p' "$package/README.md" | grep -v '^```' > src/main.stet

stet run src/main.stet > "$work/printed"
printf 'channel %s, ticks 192..217\n' 2 3 4 > "$work/expected"
echo true >> "$work/expected"
diff "$work/expected" "$work/printed"

stet prove -v > "$work/proved" 2>&1 || { cat "$work/proved"; exit 1; }
if grep '^deps/.*: proved' "$work/proved"; then
  echo "the program had to prove the package's claims"
  exit 1
fi
