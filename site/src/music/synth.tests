test "each voice can be heard, doesn't clip, and starts and ends in silence" {
  wave = samples(Voice.all[each(0..Voice.all.size)]).map(sample => F64(sample).abs())
  expect 0.08 < (wave.max() else 0.0) <= 1.0
  expect wave[0] == 0.0 and wave[wave.size - 1] < 0.001
}

// How much of this frequency a wave has.
fn strength(wave: [F32], hertz: F64) -> F64 {
  var across = 0.0, up = 0.0
  for index, sample in wave {
    angle = tau * hertz * F64(index) / F64(sample_rate)
    across += F64(sample) * angle.cos()
    up += F64(sample) * angle.sin()
  }

  across.hypot(up)
}

test "the tuned voices are in tune" {
  (voice, hertz) = each((Voice.bass, 110.0), (Voice.marimba, 440.0), (Voice.organ, 440.0))
  wave = samples(voice)
  nearby = List.filled_by(25, step => hertz * (F64(step - 12) / 12.0).exp2())
  expect nearby.max_by(other => strength(wave, other)) == hertz
  expect Note { voice, at: 0, pitch: voice.pitch + 12 }.playback_rate() == 2.0
}
