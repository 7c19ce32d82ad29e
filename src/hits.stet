// Finds the hits, which are the samples that are too far from their baseline to be noise.
import masks
import ./mask { Mask }

// The directions in which a pulse can leave the baseline.
pub type Polarity = positive | negative | both

// A sample is quiet if it's within `threshold` counts of `baseline`.
pub data Band { baseline: u16, threshold: u16 }

// Which samples count as hits, and how many ticks are kept before and after each.
pub data Trigger { polarity: Polarity, lead_in: Size, tail: Size }

// Marks the window around each hit in some adjacent channels, which are one for each band, from
// `first` on. The mask has a bit for each of `samples`.
pub simd fn mark(
  samples: [u16],
  ticks: Size,
  first: Size,
  bands: [Band],
  trigger: Trigger,
  edit marks: Mask,
) {
  var offset: Size = first * ticks
  for band in bands {
    mark_one(samples[offset..offset + ticks], band, trigger, edit marks, offset)
    offset += ticks
  }
}

inline fn mark_one(waveform: [u16], band: Band, trigger: Trigger, edit marks: Mask, offset: Size) {
  // Starting where the last window ended keeps this linear, however long the windows are.
  var done = 0
  each_block_with_hits(waveform, band, trigger.polarity, (at, found) => {
    var edges = found ^ (found <<% 1)
    while edges != 0 {
      from = max(at + masks.first_set_bit(edges) - trigger.lead_in, done)
      edges = masks.clear_first_set_bit(edges)
      done = min(at + masks.first_set_bit(edges) + trigger.tail, waveform.size)
      edges = masks.clear_first_set_bit(edges)
      marks.set(offset + from, offset + done)
    }
  })
}

// Loading this far ahead keeps the memory busy while a waveform's hits are dealt with.
pub const prefetch_samples = 4096

// Calls `visit` with the first tick of a block of up to 64 samples, and a bit for each hit in it.
inline fn each_block_with_hits(
  waveform: [u16],
  band: Band,
  polarity: Polarity,
  visit: fn(Size, u64),
) {
  (low, span) = band.quiet_range(polarity)
  var at: Size = 0, found = [u64(0); 4]
  while at < waveform.size {
    var with_hits = u64(0)
    if at + 256 <= waveform.size {
      blocks = waveform[at..at + 256]
      for line in 0..8 { blocks.prefetch(prefetch_samples + 32 * line) }
      if has_hit(blocks, low, span) {
        for index in 0..4 {
          bits = hits_in(blocks.chunk(index, 64), low, span)
          found[index] = bits
          with_hits |= u64(Int(bits != 0)) << index
        }
      }
    } else {
      for index in 0..(waveform.size - at).ceil_div(64) {
        found[index] = hits_from(waveform, at + 64 * index, low, span)
        with_hits |= u64(Int(found[index] != 0)) << index
      }
    }

    while with_hits != 0 {
      index = masks.first_set_bit(with_hits)
      visit(at + 64 * index, found[index])
      with_hits = masks.clear_first_set_bit(with_hits)
    }

    at += 256
  }
}

inline fn has_hit(blocks: [u16], low: u16, span: u16) -> Bool {
  require blocks.size == 256

  var furthest = [u16(0); 32]
  for row in 0..8 {
    for k in 0..32 { furthest[k] = max(furthest[k], blocks[32 * row + k] -% low) }
  }

  masks.bitmask_x32(k => furthest[k] > span) != 0
}

inline fn hits_in(block: [u16], low: u16, span: u16) -> u64 {
  require block.size == 64

  masks.bitmask_x64(k => block[k] -% low > span)
}

// Returns the hits in the 64 samples from `at`, or in as many as there are.
inline fn hits_from(waveform: [u16], at: Size, low: u16, span: u16) -> u64 {
  if waveform.size >= 64 {
    start = min(at, waveform.size - 64)
    return hits_in(waveform[start..start + 64], low, span) >> (at - start)
  }

  var padded = [low; 64]
  padded[..waveform.size].copy_from(waveform)
  hits_in(padded, low, span)
}

// Returns the sum of the hits' distances from the baseline, in the first `length` samples.
pub inline fn strength(samples: [u16; 64], length: Size, band: Band, polarity: Polarity) -> Size {
  (low, span) = band.quiet_range(polarity)
  used = u16(length)
  var distances = [u16(0); 64], total = u32(0)
  for k in 0..64 {
    distance = max(samples[k], band.baseline) - min(samples[k], band.baseline)
    distances[k] = if (samples[k] -% low > span) & (u16(k) < used) { distance } else { 0 }
  }

  for k in 0..64 { total += distances[k] }
  total
}

// Returns the lowest quiet sample, and how far above it the highest is. A sample below the lowest
// wraps around to a large offset from it, so one compare tests both ends.
fn Band.quiet_range(self, polarity: Polarity) -> (u16, u16) {
  // No sample is beyond the ends of a u16, so the range can stop there.
  low = if polarity is :positive { u16(0) } else { @baseline.saturating_sub(@threshold) }
  high = if polarity is :negative { u16(65_535) } else { @baseline.saturating_add(@threshold) }
  (low, high - low)
}
