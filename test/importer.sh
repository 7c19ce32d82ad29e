#!/bin/sh
# Adds the package to a new program, which has to run the README's example and pass its own proofs
# without proving the package again. A `proved require` on a `pub` function would make it do that.
set -eu

package=$PWD
work=$(mktemp -d)
trap 'rm -rf "$work"' EXIT

stet new "$work/user" tool empty
cd "$work/user"
rm -f src/main.tests
stet add "$package" lab/quiet
sed -n '/^```stet$/,/^```$/p' "$package/README.md" | grep -v '^```' > src/main.stet

stet run src/main.stet > "$work/printed"
sed -n '/^```text$/,/^```$/p' "$package/README.md" | grep -v '^```' > "$work/expected"
diff "$work/expected" "$work/printed"

stet prove -v > "$work/proved" 2>&1 || { cat "$work/proved"; exit 1; }
if grep '^deps/.*: proved' "$work/proved"; then
  echo "the program had to prove the package's claims"
  exit 1
fi

# Callers copy the example, so it has to report a loss too. This changes it by a sed script, and
# expects it to print these channels.
cp src/main.stet "$work/example"
reports() {
  sed "$2" "$work/example" > src/main.stet
  stet run src/main.stet > "$work/printed"
  if ! grep -qF "channels $1 " "$work/printed"; then
    echo "the example didn't report $1 after $2"
    exit 1
  fi
}

# There's a case for each reason that a channel can be listed. First, a group is dropped.
reports '[2, 3, 4]' 's/budget: 4096/budget: 100/'

# A channel is adrift from its calibration.
reports '[3]' 's/budget: 4096/&, polarity: :positive/
  s/^  output = /  suppressor.calibrate(samples); samples[3000..4000].fill(470); output = /'

# A muted channel sparks beyond the ceiling.
reports '[3]' 's/= 740/= 900/; s/budget: 4096/&, max_threshold: 50, muted: [3]/'
