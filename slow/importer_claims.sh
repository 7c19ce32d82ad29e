#!/bin/sh
# Adds the package to a new program, whose own claims rest on it. Such a program proves the package
# again, without proofs/, and gives up sooner on a guard or a `proved require` that needs a long
# search. So a change can pass `stet prove` here and still fail there.
#
# Run it from the package's folder. It takes over a minute, so the gate doesn't.
set -eu

package=$PWD
work=$(mktemp -d)
trap 'rm -rf "$work"' EXIT

stet new "$work/user" tool empty
cd "$work/user"
rm -f src/main.tests
stet add "$package" lab/quiet
cat > src/main.stet <<'END'
import lab/quiet { Audit, Settings, Suppressor }

// This makes each of the package's calls.
fn check(settings: Settings, pedestals: [u16], samples: [u16]) -> Audit {
  claim never panics
  claim terminates

  var suppressor = Suppressor.new(settings)
  suppressor.calibrate(pedestals)
  event = quiet.read(record_of(edit suppressor, samples))
  quiet.audit(event, event.expand())
}

fn record_of(edit suppressor: Suppressor, samples: [u16]) -> List<u8> {
  claim never panics
  claim terminates
  claim if succeeds { result.size <= old suppressor.settings.budget }

  suppressor.suppress(1, samples).record
}

fn main() {
  settings = Settings { channels: 1, ticks: 4, budget: 100 }
  Console.print("{check(settings, [5, 5, 5, 5], [5, 5, 90, 5]).wrong}")
}
END

stet prove
