#!/bin/sh
# Adds the package to a new program, whose own claims rest on it. Such a program proves the package
# again, without proofs/, and gives up sooner on a guard or a `proved require` that needs a long
# search. So a change can pass `stet prove` here and still fail there.
#
# Run it from the package's folder. It takes over a minute, so the gate doesn't.
set -eu

package=$PWD
work=$(mktemp -d)
trap 'rm -rf "$work"' EXIT

stet new "$work/user" tool empty
cd "$work/user"
rm -f src/main.tests
stet add "$package" lab/quiet
cat > src/main.stet <<'END'
import lab/quiet { Settings, Suppressor }

fn record_of(edit suppressor: Suppressor, samples: [u16]) -> List<u8> {
  claim never panics
  claim terminates

  suppressor.suppress(1, samples).record
}

fn main() {
  var suppressor = Suppressor.new(Settings { channels: 1, ticks: 4, budget: 100 })
  Console.print("{record_of(edit suppressor, [5, 5, 90, 5]).size}")
}
END

stet prove
