// Lemmas and invariants for hits.stet and ignored.stet. Nothing here is compiled.
part of hits

// The marking of one waveform, whose bits start at `offset` in a mask that was `before`.
spec data Task { is_hit_at: List<Bool>, trigger: Trigger, offset: Int, before: Mask }

spec fn task_of(
  waveform: [u16],
  shifts: [i8],
  band: Band,
  trigger: Trigger,
  offset: Int,
  before: Mask,
) -> Task {
  is_hit_at = range_list(0, waveform.size).map(tick => {
    is_hit(waveform.get(tick) else 0, shifts.get(tick) else 0, band, trigger)
  })

  Task { is_hit_at, trigger, offset, before }
}

spec fn Task.is_hit(self, tick: Int) -> Bool { @is_hit_at.get(tick) == true }

// Whether a tick is in the window of a hit that comes before `end`.
spec fn Task.is_near_hit(self, tick: Int, end: Int) -> Bool {
  0 <= tick < @is_hit_at.size and any hit in 0..end {
    @is_hit(hit) and hit - @trigger.lead_in <= tick <= hit + @trigger.tail
  }
}

spec fn Task.has_hits(self, at: Int, found: u64) -> Bool {
  every k in 0..64 { has_bit(found, k) == @is_hit(at + k) }
}

// Whether just the hits before `end` have their windows, and a later one can start at `done`.
spec fn Task.has_reached(self, end: Int, marks: Mask, done: Int) -> Bool {
  marks.size == @before.size
    and 0 <= @offset <= marks.size - @is_hit_at.size
    and 0 <= done <= min(end + @trigger.tail, @is_hit_at.size)
    and (every tick in max(end - @trigger.lead_in, 0)..done { @is_near_hit(tick, end) })
    and every at in 0..marks.size {
      marks.has(at) == (@before.has(at) or @is_near_hit(at - @offset, end))
    }
}

spec fn are_hits(found: u64, waveform: [u16], at: Int, low: u16, span: u16) -> Bool {
  every k in 0..64 {
    has_bit(found, k) == (waveform.get(at + k) is some(sample) and sample -% low > span)
  }
}

// Once `end` has passed the whole waveform, the task's windows are those of the rule.
proof fn finds_windows(task: Task, end: Int, waveform: [u16], shifts: [i8], band: Band) {
  require end >= waveform.size == task.is_hit_at.size
  require every tick, sample in waveform {
    task.is_hit_at[tick] == is_hit(sample, shifts.get(tick) else 0, band, task.trigger)
  }

  claim every tick: Int {
    task.is_near_hit(tick, end) == is_in_window(tick, waveform, shifts, band, task.trigger)
  }
}

proof fn skips_blocks(task: Task, at: Int, from: Int, to: Int, marks: Mask, done: Int) {
  require 0 <= at, 0 <= from <= to, task.has_reached(at + 64 * from, marks, done)
  require every k in from..to { task.has_hits(at + 64 * k, 0) }
  claim task.has_reached(at + 64 * to, marks, done)

  prove every tick in at + 64 * from..at + 64 * to { not task.is_hit(tick) } by {
    prove task.has_hits(at + 64 * ((tick - at) / 64), 0)
  }
}

// The windows of some consecutive hits make one window.
proof fn adds_window(task: Task, from: Int, start: Int, end: Int) {
  require 0 <= from <= start < end
  require every tick in from..end { task.is_hit(tick) == (tick >= start) }
  claim every tick in 0..task.is_hit_at.size {
    task.is_near_hit(tick, end)
      == (task.is_near_hit(tick, from)
        or start - task.trigger.lead_in <= tick < end + task.trigger.tail)
  }
}

// Whether `edges` has a bit wherever `found` changes from bit `next` on, and no stretch is open.
spec fn are_edges_from(next: Int, found: u64, edges: u64) -> Bool {
  every k in 0..64 {
    has_bit(edges, k) == (k >= next and has_bit(found, k) != (k > next and has_bit(found, k - 1)))
  }
}

proof fn passes_stretch(
  next: Int,
  found: u64,
  edges: u64,
  start: Int,
  later: u64,
  end: Int,
  rest: u64,
) {
  require 0 <= next, are_edges_from(next, found, edges), edges != 0
  require start == masks.first_set_bit(edges), later == masks.clear_first_set_bit(edges)
  require end == masks.first_set_bit(later), rest == masks.clear_first_set_bit(later)
  claim next <= start < end <= 64 and are_edges_from(end, found, rest)
  claim every k in next..end { has_bit(found, k) == (k >= start) }

  prove next <= start < end
  prove every k in next..end { has_bit(found, k) == (k >= start) }
}

proof fn Signal.counts_block(self, at: Int, found: u64) {
  require 0 <= at, every k in 0..64 { has_bit(found, k) == @ignores(at + k) }
  claim @count_ignored(at + 64) == @count_ignored(at) + found.count_ones()

  prove every count in 0..65 {
    @count_ignored(at + count) == @count_ignored(at) + ones_below(found, count)
  }
}
