// The rule that turns a channel's level into its threshold.
import ../quiet { Settings }
import ./hits { Band, max_sample }
import ./levels { Level }

// What a record gives as a muted channel's threshold. It's only there for the record's reader,
// since a section goes by its own flags to tell which channels are muted.
pub const muted_threshold: u16 = 65_535

pub fn band_of(settings: Settings, level: Level, is_muted: Bool) -> Band {
  claim never panics
  claim terminates
  claim result.baseline == level.baseline
    and result.threshold
      == if is_muted { muted_threshold } else { threshold_for(settings, level.noise) }

  threshold = if is_muted { muted_threshold } else { threshold_for(settings, level.noise) }
  Band { baseline: level.baseline, threshold }
}

fn threshold_for(settings: Settings, noise: F64) -> u16 {
  // It's `sigmas` times the noise, rounded down, but no less than the minimum, and no more than the
  // maximum.
  spec wanted = settings.sigmas * noise
  claim min(settings.min_threshold, settings.max_threshold) <= result <= settings.max_threshold
  claim result <= settings.min_threshold or F64(result) <= wanted
  claim result == settings.max_threshold or not (F64(result + 1) <= wanted)

  // Clamping to a u16 changes no threshold, since the maximum is a u16 too.
  by_noise = u16((settings.sigmas * noise).to_int_clamped(0, max_sample))
  min(max(by_noise, settings.min_threshold), settings.max_threshold)
}

pub spec fn is_band_of(band: Band, settings: Settings, waveform: [u16], is_muted: Bool) -> Bool {
  band.baseline == levels.baseline_of(waveform)
    and band.threshold
      == if is_muted { muted_threshold } else { threshold_for(settings, levels.noise_of(waveform)) }
}

pub spec fn are_bands(bands: [Band], settings: Settings, all_levels: [Level]) -> Bool {
  bands.size == all_levels.size and every channel, level in all_levels {
    bands[channel] == band_of(settings, level, settings.muted.has(channel))
  }
}
