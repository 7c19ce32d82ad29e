// A simulated detector, for the demo, the benchmarks and the tests.
import random

// Returns an event from a 12-bit ADC. Each channel has its own baseline and noise. A scattered
// pulse leaks a little into the channels beside it, and a track leaves a pulse in each of some
// hundreds of adjacent channels.
pub fn event(seed: Int, channels: Size, ticks: Size, pulses: Size, tracks: Size = 0) -> List<u16> {
  var rng = random.new(seed), signal = List<F32>()
  var hardware = random.new(-1)  // The channels are the same in every event.
  for _ in 0..channels {
    (baseline, noise) = (400.0 + 500.0 * hardware.float(), 1.0 + 2.0 * hardware.float())
    for _ in 0..ticks { signal.push(F32(baseline + noise * rng.normal())) }
  }

  for _ in 0..pulses {
    (center, start) = (rng.below(channels), rng.below(ticks))
    height = 20.0 * F64(50).pow(rng.float())
    for channel in max(center - 1, 0)..min(center + 2, channels) {
      share = if channel == center { 1.0 } else { 0.05 }
      add_pulse(edit signal.chunk(channel, ticks), start, share * height)
    }
  }

  for _ in 0..tracks {
    length = min(rng.between(200, 500), channels)
    first = rng.below(channels - length + 1)
    (entry, exit) = (rng.below(ticks), rng.below(ticks))
    height = 40.0 + 160.0 * rng.float()
    for step in 0..length {
      start = entry + (exit - entry) * step / length
      add_pulse(edit signal.chunk(first + step, ticks), start, height * (0.5 + rng.float()))
    }
  }

  // A real ADC saturates too.
  signal.map(value => u16(F64(value).round().to_int_clamped(0, 4095)))
}

// Returns the event with noise that each `board_size` channels share, whose standard deviation is
// `sigma` counts.
pub fn with_shared_noise(
  samples: [u16],
  seed: Int,
  ticks: Size,
  board_size: Size,
  sigma: F64,
) -> List<u16> {
  var rng = random.new(seed), noisy = List<u16>()
  for board in samples.chunks(board_size * ticks) {
    shared = List.filled_by(ticks, _ => sigma * rng.normal())
    for at, sample in board {
      noisy.push(u16((F64(sample) + shared[at % ticks]).round().to_int_clamped(0, 4095)))
    }
  }

  noisy
}

// A pulse rises quickly and decays slowly.
fn add_pulse(edit waveform: [F32], start: Size, height: F64) {
  for tick in start..min(start + 24, waveform.size) {
    age = F64(tick - start) / 2.0
    waveform[tick] += F32(height * age * (1.0 - age).exp())
  }
}
