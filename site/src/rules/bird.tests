import ./samples { knowing, stomps, stroke, twirl_and_hop }

// Drums this many beats, and lets the bird act at each.
fn drum(edit bird: Bird, beats: Int, period: Int = 500, memory: Memory = Memory()) {
  for _ in 0..beats {
    at = bird.ear.now + period
    bird.advance([Sound { at, weight: 10 }], at, memory, :jam)
  }
}

test "the bird finds the beat, keeps time for a bar, and then tries a move" {
  var bird = Bird(1)
  drum(edit bird, 3)
  expect bird.dance is none
  drum(edit bird, 4)
  expect bird.dance?.move == groove()
  drum(edit bird, 1)
  experiment = bird.dance else panic("it should be dancing")
  expect experiment.move != groove() and experiment.started == 4000
  drum(edit bird, experiment.move.beats())
  expect bird.dance?.move == groove()
}

test "it dances on through a pause, and stops in a silence" {
  var bird = Bird(1)
  drum(edit bird, 4)
  for now in 2000..=4600 by 100 { bird.advance([], now, Memory(), :jam) }
  expect bird.dance?.beat_end == 5000
  bird.advance([], 4700, Memory(), :jam)
  expect bird.dance is none
}

test "a surprise doesn't stop the bird from finishing each move" {
  (before, after) = each((600, 400), (400, 600), (1000, 300))
  var bird = Bird(each(0..4)), puzzled_frames = 0, finished = 0
  drum(edit bird, 8, period: before)
  start = bird.ear.now
  for elapsed in 50..10_000 by 50 {
    earlier = bird.dance else panic("it should be dancing")
    at = start + elapsed
    sounds: List<Sound> = if elapsed % after == 0 { [Sound { at, weight: 10 }] } else { [] }
    bird.advance(sounds, at, Memory(), :jam)
    dance = bird.dance else panic("it should still be dancing")
    if bird.ear.is_puzzled() { puzzled_frames += 1 }
    if dance.started != earlier.started {
      expect earlier.beats_done() + 1 == earlier.move.beats() and dance.started == earlier.beat_end
      finished += 1
    }
  }

  expect puzzled_frames > 10 and finished >= 2
}

test "a move outlasts a short stall, but after a long one the bird just keeps time" {
  (lateness, is_dropped) = each((1199, false), (1200, true))
  var bird = Bird(1)
  drum(edit bird, 8)
  dance = bird.dance else panic("it should be dancing")
  bird.advance([], dance.beat_end + lateness, Memory(), :jam)
  expect bird.dance?.move == if is_dropped { groove() } else { dance.move }
}

test "any drumming at all leaves the bird on its feet" (taps: List<(u8, u8)>) {
  var bird = Bird(1)
  for (gap, weight) in taps {
    at = bird.ear.now + 6 * Int(gap)
    bird.advance([Sound { at, weight: weight % 10 + 1 }], at, Memory(), :jam)
    expect (bird.dance is none) == (bird.ear.pulse() is none)
  }
}

test "applause counts once for a performance, and not at all for keeping time" {
  var bird = Bird(1)
  drum(edit bird, 7)
  expect bird.take_applause() is none
  drum(edit bird, 3)
  expect bird.take_applause() == bird.dance?.move
  drum(edit bird, 1)
  expect bird.take_applause() is none
}

test "applause that comes just as a move begins is for the one before" {
  var bird = Bird(1)
  drum(edit bird, 8)
  first = bird.dance?.move else panic("it should be dancing")
  drum(edit bird, first.beats() + groove().beats() + 1)
  expect bird.dance?.move != first and bird.dance?.move != groove()
  expect bird.take_applause() == first
}

test "a new move takes over the applause after 0.6 seconds, even if it's a repeat" {
  (delay, counts) = each((599, false), (600, true))
  var bird = bored_of_stomps()
  expect bird.dance?.started == bird.ear.now and bird.take_applause() == stomps
  bird.advance([], bird.ear.now + delay, Memory(), :jam)
  expect (bird.take_applause() == stomps) == counts
}

test "applause may come a little after the music stops, but not long after" {
  (delay, counts) = each((5000, true), (5001, false))
  var bird = Bird(1)
  drum(edit bird, 10)
  bird.advance([], bird.ear.now + delay, Memory(), :jam)
  expect (bird.take_applause() is not none) == counts
}

test "a request made in silence is dropped if the music is too fast, or the move was forgotten" {
  (period, is_kept, is_danced) = each((450, true, true), (449, true, false), (450, false, false))
  var bird = Bird(1)
  expect bird.ask_for(twirl_and_hop) is none
  memory = if is_kept { knowing([twirl_and_hop]) } else { Memory() }
  drum(edit bird, 8, period: period, memory: memory)
  expect (bird.dance?.move == twirl_and_hop) == is_danced and bird.request is none
}

test "a request that's dropped for the tempo is refused once, as it's dropped" {
  var bird = Bird(1), refusals = List<(Int, News)>()
  expect bird.ask_for(twirl_and_hop) is none
  for beat in 1..=20 {
    at = 400 * beat
    news = bird.advance([Sound { at, weight: 10 }], at, knowing([twirl_and_hop]), :jam)
    if news is some(said) { refusals.push((beat, said)) }
    expect (bird.request is none) == (beat >= 8)
  }

  expect refusals == [(8, News.refused(:too_fast))]
}

fn bored_of_stomps() -> Bird {
  var bird = Bird(1)
  drum(edit bird, 4)
  for _ in 0..3 {
    expect bird.ask_for(stomps) is none
    drum(edit bird, 4, memory: knowing([stomps]))
    expect bird.dance?.move == stomps
  }

  bird
}

test "the bird grants a request three times running, but not a fourth" {
  var bird = bored_of_stomps()
  expect bird.ask_for(stomps) == :bored and bird.request is none
}

test "a bored bird refuses in silence too, and doesn't ask for music first" {
  var bird = bored_of_stomps()
  bird.advance([], bird.ear.now + 3000, Memory(), :jam)
  expect bird.ear.pulse() is none
  expect bird.ask_for(stomps) == :bored and bird.request is none
}

test "the bird will nap after dancing 16 beats, and not after 15" {
  var bird = Bird(1)
  drum(edit bird, 4 + 15)
  expect not bird.lie_down() and bird.dance is not none
  drum(edit bird, 1)
  expect bird.lie_down() and bird.dance is none and bird.take_applause() is none
}

test "a nap takes six seconds, and a sound after the first one spoils it" {
  (sound_after, ends_after, news) = each(
    (1000, 6000, News.rested),
    (1001, 1001, :woken),
    (5999, 5999, :woken),
    (6000, 6000, :rested),
  )
  var bird = Bird(1)
  drum(edit bird, 20)
  expect bird.lie_down()
  start = bird.ear.now
  for elapsed in 1..=ends_after {
    at = start + elapsed
    sounds: List<Sound> = if elapsed == sound_after { [Sound { at, weight: 10 }] } else { [] }
    expect bird.advance(sounds, at, Memory(), :jam)
      == if elapsed == ends_after { some(news) } else { none }
  }

  expect bird.is_sleepy() == (news == :woken)
}

test "a drum spoils a nap even if the next frame is long in coming" {
  var bird = Bird(1)
  drum(edit bird, 20)
  expect bird.lie_down()
  start = bird.ear.now
  tap = Sound { at: start + 2000, weight: 10 }
  expect bird.advance([tap], start + 10_000, Memory(), :jam) == :woken
}

// Drums a rhythm at 120 beats a minute, and lets the bird act at each stroke.
fn play(edit bird: Bird, rhythm: Str, memory: Memory = Memory()) {
  for letter in rhythm.bytes {
    at = bird.ear.now + 500
    bird.advance([stroke(letter, at)], at, memory, :jam)
  }
}

test "the bird drops the count as it lies down, and needs three new Booms to find it again" {
  var bird = Bird(1)
  play(edit bird, "BTT".repeat(5))
  expect not bird.lie_down() and bird.ear.bar() == 3
  play(edit bird, "BTT".repeat(3))
  expect bird.lie_down() and bird.ear.bar() is none
  play(edit bird, "BTTBTT")
  expect not bird.is_napping() and bird.ear.bar() is none
  play(edit bird, "B")
  expect bird.ear.bar() == 3
}
