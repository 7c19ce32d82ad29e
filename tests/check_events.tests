// Which events are also kept unsuppressed, and that those come back whole.
import random
import /quiet { Loss, Period, Settings, Suppressor, WrongSize, read }
import /src/record
import ./generators { random_event, random_settings }
import ./helpers { flat_event, kept_count, small }

// Returns which of seven events were check events. A refused event comes before each of them.
fn check_events(check_every: Period?) -> List<Int> {
  var suppressor = Suppressor.new(Settings { ..small, check_every }), checked = List<Int>()
  for index in 0..7 {
    expect suppressor.suppress(99, []) fails WrongSize { .. }
    output = suppressor.suppress(99, flat_event(small))
    if output.unsuppressed is not none { checked.push(index) }
  }

  checked
}

test check_events {
  1    => [0, 1, 2, 3, 4, 5, 6]
  3    => [0, 3, 6]
  none => []
}

test "an unsuppressed event comes back whole, however small the budget" (seed: Int) {
  var rng = random.new(seed)
  shape = random_settings(edit rng)
  least = record.empty_size(shape.channels)
  samples = random_event(shape, edit rng)
  var suppressor = Suppressor.new(Settings { ..shape, budget: least })
  output = suppressor.suppress(5, samples)
  expect output.record.size == least

  bytes = output.unsuppressed else panic("the first event is a check event")
  whole = read(bytes)
  expect whole.expand() == samples and kept_count(whole) == samples.size
  expect whole.number == 5 and whole.loss == Loss {} and whole.bands == read(output.record).bands
  expect bytes.size <= least + 2 * samples.size + 7 * shape.channels * shape.ticks.ceil_div(64)
}
