// Random settings and events. They take few values, so that windows often meet each other and the
// event's edges.
import random
import /demo/detector
import /quiet { Boards, Polarity, Settings }
import /src/record
import ./helpers { flat_event, unlimited }

// These have no boards, and mute nothing.
pub fn random_settings(edit rng: random.Rng) -> Settings {
  min_threshold = [u16(0), 0, 10][rng.below(3)]
  Settings {
    channels: rng.between(1, 10),
    ticks: if rng.chance(0.3) { 64 * rng.between(1, 3) } else { rng.between(1, 200) },
    budget: unlimited,
    sigmas: [0.0, 2.0, 3.0, 5.0, 1e9][rng.below(5)],
    min_threshold,
    max_threshold: if rng.chance(0.6) {
      65_535
    } else {
      min_threshold + [u16(0), 4, 99][rng.below(3)]
    },
    polarity: Polarity.all[rng.below(3)],
    lead_in: [0, 0, 1, 3, 70][rng.below(5)],
    tail: [0, 0, 2, 9, 70][rng.below(5)],
    neighbors: [0, 0, 1, 2, 5][rng.below(5)],
  }
}

pub fn random_board_settings(edit rng: random.Rng) -> Settings {
  size = [8, 8, 9][rng.below(3)]
  Settings {
    ..random_settings(edit rng),
    channels: size * rng.between(1, 2),
    ticks: if rng.chance(0.15) { rng.between(63, 70) } else { rng.between(1, 12) },
    boards: Boards { size, max_shift: [0, 3, 20, 127][rng.below(4)] },
  }
}

// These may have boards, and mute some channels in any order, perhaps more than once.
pub fn random_muted_settings(edit rng: random.Rng) -> Settings {
  shape = if rng.chance(0.5) { random_board_settings(edit rng) } else { random_settings(edit rng) }
  muted = List.filled_by(rng.between(1, shape.channels), _ => rng.below(shape.channels))
  shortened(Settings { ..shape, muted })
}

// The plain version writes the whole record again for each group that it drops, so it needs short
// waveforms.
pub fn shortened(settings: Settings) -> Settings {
  Settings { ..settings, ticks: (settings.ticks - 1) % 80 + 1 }
}

// Returns the settings with a budget of `room` bytes more than an empty record.
pub fn with_room(settings: Settings, room: Int) -> Settings {
  Settings { ..settings, budget: record.empty_size(settings.channels, settings.boards) + room }
}

// The same, with room for less than `per_sample` bytes for each of the event's samples.
pub fn with_random_room(settings: Settings, per_sample: Int, edit rng: random.Rng) -> Settings {
  with_room(settings, rng.below(per_sample * settings.channels * settings.ticks))
}

pub fn random_event(settings: Settings, edit rng: random.Rng) -> List<u16> {
  samples = random_signal(settings, edit rng)
  board = settings.boards else return samples
  if rng.chance(0.4) { return samples }
  detector.with_shared_noise(samples, rng.below(1 << 30), settings.ticks, board.size, sigma: 15.0)
}

// Returns a random event half of the time, and otherwise none.
pub fn random_calibration(settings: Settings, edit rng: random.Rng) -> List<u16>? {
  if rng.chance(0.5) { random_event(settings, edit rng) } else { none }
}

fn random_signal(settings: Settings, edit rng: random.Rng) -> List<u16> {
  (channels, ticks) = (settings.channels, settings.ticks)
  match rng.below(4) {
    0 => List.filled_by(channels * ticks, _ => u16(rng.below(65_536)))
    1 => random_spikes(settings, edit rng)
    else => detector.event(rng.below(1 << 30), channels, ticks, pulses: rng.below(12))
  }
}

pub const spikes_level: u16 = 100

// Returns an event that's at `spikes_level` everywhere but for a few spikes.
pub fn random_spikes(settings: Settings, edit rng: random.Rng) -> List<u16> {
  (channels, ticks) = (settings.channels, settings.ticks)
  spikes = List.filled_by(rng.below(20), _ => {
    (rng.below(channels), rng.below(ticks), [0, 80, 120, 200, 65_535][rng.below(5)])
  })

  flat_event(settings, spikes, spikes_level)
}
