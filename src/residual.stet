// The terms that the encoder's claims are written in. None of this runs.
import ./player { exact_sum }
import ./tone { Tone }

// What some tones leave of a recording.
pub spec data Residual { recording: List<i16>, tones: List<Tone> }

// A recording with no tones yet, so that all of it is left.
pub spec fn unplayed(recording: [i16]) -> Residual { Residual { recording, tones: [] } }

// Silence follows the recording's last sample.
pub spec fn Residual.recorded(self, at: Int) -> Int { Int(@recording.get(at) else 0) }

pub spec fn Residual.sum(self, at: Int) -> Int { exact_sum(@tones, at) }

pub spec fn Residual.plus(self, tone: Tone) -> Residual {
  Residual { recording: @recording, tones: @tones + [tone] }
}

// A sum that's too loud is played at full scale.
pub spec fn squared_miss(recorded: Int, sum: Int) -> Int {
  miss = recorded - max(-32_768, min(sum, 32_767))
  miss * miss
}

// The squared error between the recording and what the tones play.
pub spec fn Residual.error(self) -> Int { @error_before(@recording.size) }

pub spec fn Residual.error_before(self, end: Int) -> Int {
  if end <= 0 { return 0 }
  @error_before(end - 1) + squared_miss(@recorded(end - 1), @sum(end - 1))
}

// How far one more tone would lower the error.
pub spec fn Residual.gain_of(self, tone: Tone) -> Int { @error() - @plus(tone).error() }

// Each tone lowers the squared error of what's played.
pub spec fn Residual.always_improves(self) -> Bool {
  every count in 0..@tones.size { @first(count + 1).error() < @first(count).error() }
}

// What its first tones leave.
pub spec fn Residual.first(self, count: Int) -> Residual {
  require 0 <= count <= @tones.size

  Residual { recording: @recording, tones: @tones[..count] }
}

pub proof fn still_improves(residual: Residual, tone: Tone) {
  require residual.always_improves(), residual.gain_of(tone) > 0

  claim residual.plus(tone).always_improves()

  prove every count in 0..=residual.tones.size {
    residual.plus(tone).first(count) == residual.first(count)
  }
}

pub spec fn energy_of(samples: [i16]) -> Int { samples.sum(sample => Int(sample) * sample) }

pub proof fn error_of_silence(recording: [i16], end: Int) {
  require 0 <= end <= recording.size

  claim unplayed(recording).error_before(end) == energy_of(recording[..end])

  if end > 0 { error_of_silence(recording, end - 1) }
}
