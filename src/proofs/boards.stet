// Lemmas and invariants for boards.stet. Nothing here is compiled.
part of boards

// Shifts are numbered by board, and then by tick.
spec fn Readout.shift_number(self, boards: Boards, number: Int) -> Int {
  if @ticks > 0 {
    @board_shift(boards, number / @ticks * boards.size, number % @ticks)
  } else {
    0
  }
}

spec fn Readout.has_shifts(self, boards: Boards, start: Int, shifts: [i8]) -> Bool {
  every k, shift in shifts { shift == @shift_number(boards, start + k) }
}

proof fn has_row(shifts: Shifts, channel: Int) {
  require 0 <= channel < shifts.channels
  claim if shifts.boards is some(board) {
    0 <= channel / board.size * shifts.ticks <= shifts.values.size - shifts.ticks
  }
}

proof fn lists_shifts(values: [i8], boards: Boards, channels: Int, readout: Readout) {
  spec (size, ticks) = (boards.size, readout.ticks)

  require ticks > 0, size > 0, channels > 0, channels % size == 0
  require values.size == channels / size * ticks, readout.has_shifts(boards, 0, values)

  claim every channel in 0..channels {
    every tick in 0..ticks {
      values.get(channel / size * ticks + tick) == readout.shift(boards, channel, tick)
    }
  }
}

proof fn gathers_run(shifts: Shifts, position: Int, length: Int, later: [Int]) {
  spec (channel, tick) = (position / shifts.ticks, position % shifts.ticks)

  require position >= 0, length >= 0, tick + length <= shifts.row(channel).size

  claim shifts.at_each(range_list(position, position + length) + later)
    == shifts.row(channel)[tick..tick + length] + shifts.at_each(later)
}

// Whether `load_row` made this row from a channel's samples, from `tick` on.
spec fn is_row(
  row: [u8; lanes],
  readout: Readout,
  max_shift: Int,
  channel: Int,
  tick: Int,
) -> Bool {
  every k in 0..lanes {
    row[k] <= 2 * max_shift
      and if tick + k < readout.ticks {
        row[k] == limited(readout.offset(channel, tick + k), max_shift) + max_shift
      }
  }
}

spec fn rows_below(rows: [[u8; lanes]], lane: Int, value: Int) -> Int {
  rows.count(row => (row.get(lane) else 0) < value)
}

// Whether a lane's median is in `low..high`.
spec fn has_median(rows: [[u8; lanes]], lane: Int, low: Int, high: Int) -> Bool {
  high <= 256 and 2 * rows_below(rows, lane, low) < rows.size <= 2 * rows_below(rows, lane, high)
}

spec fn is_median(value: Int, offsets: [Int]) -> Bool {
  2 * count_up_to(offsets, value - 1) < offsets.size <= 2 * count_up_to(offsets, value)
}

proof fn finds_median(offsets: [Int]) {
  require offsets.size > 0, every offset in offsets { -65_535 <= offset <= 65_535 }
  claim is_median(median_of(offsets), offsets)

  (values, median) = (range_list(-65_535, 65_536), median_of(offsets))
  prove if median > -65_535 { values[median + 65_534] == median - 1 }
}

proof fn counts_rows(rows: [[u8; lanes]], lane: Int, offsets: [Int], max_shift: Int, value: Int) {
  require 0 <= lane < lanes, max_shift >= 0, rows.size == offsets.size
  require every index, row in rows { row[lane] == limited(offsets[index], max_shift) + max_shift }
  claim rows_below(rows, lane, value)
    == if value <= 0 {
      0
    } else if value > 2 * max_shift {
      Int(rows.size)
    } else {
      count_up_to(offsets, value - max_shift - 1)
    }

  decreases rows.size

  if rows.size > 0 {
    counts_rows(rows[..rows.size - 1], lane, offsets[..rows.size - 1], max_shift, value)
  }
}

// The median of the limited offsets is the limited median.
proof fn finds_shift(rows: [[u8; lanes]], lane: Int, found: Int, offsets: [Int], max_shift: Int) {
  require 0 <= lane < lanes, max_shift >= 0, rows.size == offsets.size
  require every offset in offsets { -65_535 <= offset <= 65_535 }
  require every index, row in rows { row[lane] == limited(offsets[index], max_shift) + max_shift }
  require has_median(rows, lane, found, found + 1)
  claim found - max_shift == limited(median_of(offsets), max_shift)

  finds_median(offsets)
  counts_rows(rows, lane, offsets, max_shift, found)
  counts_rows(rows, lane, offsets, max_shift, found + 1)
}

proof fn counts_move(before: [Int], after: [Int], amount: Int, value: Int) {
  require before.size == after.size, every k, offset in before { after[k] == offset + amount }
  claim count_up_to(after, value + amount) == count_up_to(before, value)
  decreases before.size

  if before.size > 0 {
    counts_move(before[..before.size - 1], after[..before.size - 1], amount, value)
  }
}

proof fn median_moves(before: [Int], after: [Int], amount: Int) {
  require 0 < before.size == after.size, every k, offset in before { after[k] == offset + amount }
  require every offset in before { -65_535 <= offset <= 65_535 }
  require every offset in after { -65_535 <= offset <= 65_535 }
  claim median_of(after) == median_of(before) + amount

  median = median_of(before)
  finds_median(after)
  counts_move(before, after, amount, median)
  counts_move(before, after, amount, median - 1)
}

pub proof fn Change.keeps_height(self, before: Readout, after: Readout, channel: Int, tick: Int) {
  spec (size, channels) = (@boards.size, before.baselines.size)

  require size > 0, channels % size == 0, 0 <= channel < channels, 0 <= tick < before.ticks
  require @is_between(before, after), @has_small_median(before), @has_small_median(after)

  claim before.offset(channel, tick) - before.shift(@boards, channel, tick)
    == after.offset(channel, tick) - after.shift(@boards, channel, tick)

  first = channel / size * size
  added = if channel / size == @board and tick == @tick { @amount } else { 0 }
  prove every own in first..first + size {
    after.offset(own, tick) == before.offset(own, tick) + added
  }

  median_moves(before.offsets(@boards, first, tick), after.offsets(@boards, first, tick), added)
}
