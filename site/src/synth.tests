// A rough pitch, from how often the first 50 ms cross zero.
fn brightness_hz(voice: Voice) -> Int {
  samples = render(voice)
  var crossings = 0
  for index in 1..sample_rate / 20 {
    if (samples[index - 1] < 0.0) != (samples[index] < 0.0) { crossings += 1 }
  }

  crossings * 10
}

test "every voice starts at once, never clips, and ends in silence" {
  for voice in Voice.all {
    samples = render(voice)
    expect samples.all(value => value.abs() <= 1.0)
    expect samples[..sample_rate / 100].any(value => value.abs() > 0.4)
    expect samples.last() == 0.0
  }
}

test "the stamp, the knee slap and the clap are each over an octave apart" {
  expect brightness_hz(:knees) > 2 * brightness_hz(:stamp)
  expect brightness_hz(:clap) > 2 * brightness_hz(:knees)
}
