// Builds a mask from a flag for each tick of each channel.
pub fn mask_of(grid: [List<Bool>]) -> Mask {
  var mask = Mask.new(grid.size * grid[0].size)
  for at, is_set in grid.flatten() {
    if is_set { mask.words[at / 64] |= u64(1) << (at % 64) }
  }

  mask
}

// Turns a picture that has a line for each channel into flags, which are set where it has a #.
pub fn drawn(lines: [Str]) -> List<List<Bool>> { lines.map(line => line.bytes.map(c => c == '#')) }
