// The settings and the events that the package refuses.
import ../quiet { Settings }
import ./boards
import ./record

// `budget_too_small` has the size of a record with no samples in it.
pub type BadSettings =
  | too_many_samples
  | budget_too_small(Size)
  | max_threshold_below_min
  | bad_board_size
  | bad_muted_channel

BadSettings is Shown {
  fn text(self) -> Text {
    match self {
      :too_many_samples => "channels times ticks can't be over {record.max_samples}"
      :budget_too_small(least) => "this many channels need a budget of at least {least} bytes"
      :max_threshold_below_min => "max_threshold can't be below min_threshold"
      :bad_board_size => "a board's size has to be at least {boards.min_size}, and divide channels"
      :bad_muted_channel => "a muted channel's number has to be from 0 to one less than channels"
    }
  }
}

// Fails with the first reason that there is.
pub fn check_settings(settings: Settings) fails BadSettings {
  claim never panics
  claim terminates
  claim succeeds == is_possible(settings)

  if settings.channels > record.max_samples / settings.ticks { fail :too_many_samples }
  least = record.empty_size(settings.channels, settings.boards)
  if settings.budget < least { fail :budget_too_small(least) }
  if settings.max_threshold < settings.min_threshold { fail :max_threshold_below_min }
  if settings.boards is some(board) and not board.divide(settings.channels) { fail :bad_board_size }
  if not settings.muted.all(channel => 0 <= channel < settings.channels) { fail :bad_muted_channel }
}

pub spec fn is_possible(settings: Settings) -> Bool {
  settings.channels * settings.ticks <= record.max_samples
    and settings.budget >= record.empty_size(settings.channels, settings.boards)
    and settings.min_threshold <= settings.max_threshold
    and (every channel in settings.muted { 0 <= channel < settings.channels })
    and if settings.boards is some(board) {
      board.size >= 8 and settings.channels % board.size == 0
    }
}

// The event didn't have `channels * ticks` samples.
pub data WrongSize { expected: Size, found: Size }

WrongSize is Shown {
  fn text(self) -> Text {
    "an event has {@expected} samples, but this one has {@found}"
  }
}

pub fn check_size(samples: [u16], expected: Size) fails WrongSize {
  if samples.size != expected { fail WrongSize { expected, found: samples.size } }
}
