// Lemmas and invariants for runs.stet. Nothing here is compiled.
part of runs

pub proof fn holds_in_wider_range(
  body: [u8],
  event: [u16],
  ticks: Int,
  from: Int,
  to: Int,
  earlier: Int,
  later: Int,
) {
  require holds(body, event, ticks, from, to), earlier <= from, to <= later
  claim holds(body, event, ticks, earlier, later)
  claim is_whole(body) and from + positions(body).size <= to
  claim body.size <= 9 * (to - from)
  claim is_ascending(positions(body)) and every at in positions(body) { from <= at < to }
}

pub proof fn positions_join(a: [u8], b: [u8]) {
  require is_whole(a)
  claim positions(a + b) == positions(a) + positions(b)
  claim is_whole(a + b) == is_whole(b)
  decreases a.size

  if a.size > 0 { positions_join(a[size_of(a)..], b) }
}

pub proof fn holds_joined(
  a: [u8],
  b: [u8],
  event: [u16],
  ticks: Int,
  from: Int,
  middle: Int,
  to: Int,
) {
  require holds(a, event, ticks, from, middle), holds(b, event, ticks, middle, to)
  claim holds(a + b, event, ticks, from, to)
  decreases a.size

  if a.size == 0 {} else {
    run = a[..size_of(a)]
    holds_joined(a[run.size..], b, event, ticks, position_of(run) + length_of(run), middle, to)
  }
}

// Whether a run's payload has `word` as its pair of bytes number `k`.
spec fn has_word(run: [u8], k: Int, word: u16) -> Bool {
  byte_at(run, header_size + 2 * k) + 0x100 * byte_at(run, header_size + 2 * k + 1) == word
}

// The runs `b` can follow the runs `a`, if they start no earlier than those end.
pub proof fn holds_added(
  a: [u8],
  b: [u8],
  event: [u16],
  ticks: Int,
  from: Int,
  a_end: Int,
  b_start: Int,
  to: Int,
) {
  require holds(a, event, ticks, from, a_end), a_end <= b_start, holds(b, event, ticks, b_start, to)
  claim holds(a + b, event, ticks, from, to) and positions(a + b) == positions(a) + positions(b)

  holds_in_wider_range(a, event, ticks, from, a_end, from, b_start)
  holds_joined(a, b, event, ticks, from, b_start, to)
}

// `holds`, with the first run taken apart from the rest.
pub spec fn starts_with_run(body: [u8], event: [u16], ticks: Int, from: Int, to: Int) -> Bool {
  run = body[..min(size_of(body), body.size)]
  end = position_of(run) + length_of(run)
  run.size == size_of(body)
    and is_run_of(run, event, ticks)
    and from <= position_of(run)
    and end <= to
    and holds(body[run.size..], event, ticks, end, to)
}

// What's true of a series of runs is true of the first by itself, and of the rest.
pub proof fn holds_first(body: [u8], event: [u16], ticks: Int, from: Int, to: Int) {
  require body.size > 0, holds(body, event, ticks, from, to)

  spec run = body[..min(size_of(body), body.size)]
  spec start = position_of(run)
  spec end = start + length_of(run)
  claim starts_with_run(body, event, ticks, from, to)
  claim run.size <= header_size + 2 * length_of(run)
  claim holds(run, event, ticks, start, end) and positions(run) == range_list(start, end)
}

proof fn packs_nibbles(low: u16, high: u16, both: u16) {
  require low < 16, high < 16, both == low | (high <<% 8)
  claim (both | (both >> 4)) & 0xff == low + 16 * high by bits
}
