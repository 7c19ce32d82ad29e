// Builds a mask from a flag for each tick of each channel.
pub fn mask_of(grid: [List<Bool>]) -> Mask {
  var mask = Mask.new(grid.size, grid[0].size)
  for channel, flags in grid {
    for tick, is_set in flags {
      if is_set { mask.row(channel)[tick / 64] |= u64(1) << (tick % 64) }
    }
  }

  mask
}

// Builds a mask from a picture that has a line for each channel, and a # for each set bit.
pub fn drawn(lines: [Str]) -> Mask { mask_of(lines.map(line => line.bytes.map(c => c == '#'))) }
