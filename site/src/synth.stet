// Makes every sound from noise and sine waves. Nothing is recorded.
import math { tau }
import random

pub const sample_rate = 44_100

pub table Voice | seconds: F64 {
  clap          | 0.22
  knees         | 0.18
  stamp         | 0.40
  tick          | 0.06
  bell          | 0.90
}

// The bell's own note is C, and others are made by playing it faster or slower.
const bell_hz = 523.25

// A two-pole filter that lets through what's near one frequency.
data BandPass { center_hz: F64, damping: F64, low: F64 = 0.0, band: F64 = 0.0 }

fn BandPass.filter(edit self, input: F64) -> F64 {
  step = tau * @center_hz / F64(sample_rate)
  @low += step * @band
  @band += step * (input - @low - @damping * @band)
  @band
}

table noise_filter(voice: Voice) -> BandPass {
  :clap  => BandPass { center_hz: 1500.0, damping: 0.6 }
  :knees => BandPass { center_hz: 650.0, damping: 0.9 }
  :stamp => BandPass { center_hz: 220.0, damping: 1.0 }
  else   => BandPass { center_hz: 3000.0, damping: 0.5 }
}

fn decay(time: F64, life: F64) -> F64 {
  if time < 0.0 { 0.0 } else { (-time / life).exp() }
}

fn tone(time: F64, hz: F64) -> F64 { (tau * hz * time).sin() }

// A struck skin or floor starts sharp, and sinks to its own note.
fn thump(time: F64, from_hz: F64, to_hz: F64, glide: F64) -> F64 {
  (tau * (to_hz * time + (from_hz - to_hz) * glide * (1.0 - decay(time, glide)))).sin()
}

fn sample(voice: Voice, time: F64, noise: F64) -> F64 {
  match voice {
    // Two palms never meet all at once, so a clap is three cracks and a tail.
    :clap => noise * (decay(time, 0.003) + decay(time - 0.008, 0.003) + decay(time - 0.017, 0.035))
    :knees =>
      2.2 * noise * decay(time, 0.018) + 0.7 * thump(time, 420.0, 240.0, 0.012) * decay(time, 0.035)
    // The second thump is there for small speakers, which can't play the first.
    :stamp => thump(time, 170.0, 58.0, 0.025) * decay(time, 0.09)
      + (0.45 * thump(time, 260.0, 130.0, 0.02) + 2.0 * noise) * decay(time, 0.04)
    :tick => tone(time, 2100.0) * decay(time, 0.007) + 0.3 * noise * decay(time, 0.003)
    :bell =>
      tone(time, bell_hz) * decay(time, 0.17) + 0.25 * tone(time, bell_hz * 3.0) * decay(time, 0.04)
  }
}

// The loudest sample is 1, and the last is silent, so that the sound doesn't end with a click.
pub fn render(voice: Voice) -> List<F64> {
  count = (voice.seconds * F64(sample_rate)).to_int_clamped(2, sample_rate)
  var rng = random.new(1), filter = noise_filter(voice), samples = List<F64>(), peak = 0.0
  for index in 0..count {
    noise = filter.filter(2.0 * rng.float() - 1.0)
    fade = min(F64(count - 1 - index) / 400.0, 1.0)
    value = fade * sample(voice, F64(index) / F64(sample_rate), noise)
    peak = max(peak, value.abs())
    samples.push(value)
  }

  samples.map(value => value / peak)
}
