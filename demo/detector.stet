// A simulated detector, for the demo and the tests.
import random

// Returns an event from a 12-bit ADC. Each channel has its own baseline and noise, and each pulse
// rises quickly, decays slowly, and leaks a little into the channels beside it.
pub fn event(seed: Int, channels: Size, ticks: Size, pulses: Size) -> List<u16> {
  var rng = random.new(seed), signal = List<F32>()
  var hardware = random.new(-1)  // The channels are the same in every event.
  for _ in 0..channels {
    (baseline, noise) = (400.0 + 500.0 * hardware.float(), 1.0 + 2.0 * hardware.float())
    for _ in 0..ticks { signal.push(F32(baseline + noise * rng.normal())) }
  }

  for _ in 0..pulses {
    (center, start) = (rng.below(channels), rng.below(ticks))
    height = 20.0 * F64(50).pow(rng.float())
    for channel in max(center - 1, 0)..min(center + 2, channels) {
      share = if channel == center { 1.0 } else { 0.05 }
      for tick in start..min(start + 24, ticks) {
        age = F64(tick - start) / 2.0
        signal[channel * ticks + tick] += F32(share * height * age * (1.0 - age).exp())
      }
    }
  }

  // A real ADC saturates too.
  signal.map(value => u16(F64(value).round().to_int_clamped(0, 4095)))
}
