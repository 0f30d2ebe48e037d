import ../rules/ear { Ear }
import ./air { sound_of }

test "every line fills whole bars, and repeats along with the melody" (tune: Tune) {
  bar = if tune == :waltz { 6 } else { 8 }
  lengths = tune.score().map(line => line.slots.size)
  expect lengths.max() == 8 * bar and lengths.all(length => (8 * bar) % length == 0)
}

test "each note is given once, and a new tempo applies to those that follow" {
  var band = Band(:reggae, 0), drums = List<Int>()
  for now in 0..=2500 by 50 {
    notes = band.upcoming_notes(now, if now < 1000 { 60 } else { 120 })
    drums.append(notes.filter(note => note.voice is :kick | :tom).map(note => note.at))
  }

  expect drums == [250, 1250, 1750, 2250, 2750]
}

test "a stall doesn't cause a pile of notes" {
  var band = Band(:reggae, 0)
  expect band.upcoming_notes(60_000, 80).map(note => note.at) == [60_000, 60_000, 60_000]
}

// Plays to the ear for this many seconds, and returns the tempo that it then believes in.
fn play_to(edit ear: Ear, edit band: Band, tempo: Tempo, seconds: Int) -> Int {
  start = ear.now
  for now in start - 250..start + 1000 * seconds by 100 {
    notes = band.upcoming_notes(now, tempo)
    ear.listen(notes.map(sound_of), now + lookahead_ms)
  }

  ear.pulse()?.beats_a_minute() else 0
}

test "the bird finds the beat of each tune by ear, at any tempo" {
  tune = Tune.all[each(0..4)]
  tempo: Tempo = each(60, 70, 80, 100, 116, 144, 160, 176, 190)
  var ear = Ear(), band = Band(tune, 0)
  expect play_to(edit ear, edit band, tempo, 6) == tempo
  for _ in 0..15 {
    expect play_to(edit ear, edit band, tempo, 1) == tempo and not ear.is_puzzled()
  }
}

test "it catches up with a sly change of tempo within eight seconds" (
  tune: Tune,
  before: Tempo,
  after: Tempo,
) {
  var ear = Ear(), band = Band(tune, 0)
  _ = play_to(edit ear, edit band, before, 6)
  expect (play_to(edit ear, edit band, after, 8) - after).abs() <= 1
}

test "each tune has its count by the fifth Boom, and keeps it for a minute" {
  (tune, bar) = each((Tune.reggae, 4), (:boogie, 4), (:waltz, 3), (:galop, 2))
  tempo = Tempo.of(each(tune.tempo, 60, 190)) else panic("a tune can be played at its own tempo")
  var ear = Ear(), band = Band(tune, 0), booms = 0
  for now in 0..60_000 + 5 * bar * 60_000 / tempo by 100 {
    sounds = band.upcoming_notes(now, tempo).map(sound_of)
    ear.listen(sounds, now + lookahead_ms)
    if sounds.first_where(sound => sound.is_boom) is some(boom) {
      booms += 1
      if booms >= 5 { expect ear.beats_to_one(boom.at) == 0 }
    }

    if booms < 3 { expect ear.bar() is none }
    if booms >= 5 { expect ear.bar() == bar }
  }

  expect booms > 15
}
