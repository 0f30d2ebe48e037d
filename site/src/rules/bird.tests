import ./samples { fans_then_hops, knowing, practicing, stomps, stroke, twirl_and_hop }

// Drums this many beats, and lets the bird act at each.
fn drum(edit bird: Bird, beats: Int, period: Int = 500, memory: Memory = Memory()) {
  for _ in 0..beats {
    at = bird.ear.now + period
    bird.advance([Sound { at, weight: 10 }], at, memory, :jam)
  }
}

test "the bird finds the beat, keeps time for a bar, and then tries a move" {
  var bird = Bird(1)
  drum(edit bird, 3)
  expect bird.dance is none
  drum(edit bird, 4)
  expect bird.dance?.move == groove()
  drum(edit bird, 1)
  experiment = bird.dance else panic("it should be dancing")
  expect experiment.move != groove() and experiment.started == 4000
  drum(edit bird, experiment.move.beats())
  expect bird.dance?.move == groove()
}

test "it dances on through a pause, and stops in a silence" {
  var bird = Bird(1)
  drum(edit bird, 4)
  for now in 2000..=4600 by 100 { bird.advance([], now, Memory(), :jam) }
  expect bird.dance?.beat_end == 5000
  bird.advance([], 4700, Memory(), :jam)
  expect bird.dance is none
}

test "a surprise doesn't stop the bird from finishing each move" {
  (before, after) = each((600, 400), (400, 600), (1000, 300))
  var bird = Bird(each(0..4)), puzzled_frames = 0, finished = 0
  drum(edit bird, 8, period: before)
  start = bird.ear.now
  for elapsed in 50..10_000 by 50 {
    earlier = bird.dance else panic("it should be dancing")
    at = start + elapsed
    sounds: List<Sound> = if elapsed % after == 0 { [Sound { at, weight: 10 }] } else { [] }
    bird.advance(sounds, at, Memory(), :jam)
    dance = bird.dance else panic("it should still be dancing")
    if bird.ear.is_puzzled() { puzzled_frames += 1 }
    if dance.started != earlier.started {
      expect earlier.beats_done() + 1 == earlier.move.beats() and dance.started == earlier.beat_end
      finished += 1
    }
  }

  expect puzzled_frames > 10 and finished >= 2
}

test "a move outlasts a short stall, but after a long one the bird just keeps time" {
  (lateness, is_dropped) = each((1199, false), (1200, true))
  var bird = Bird(1)
  drum(edit bird, 8)
  dance = bird.dance else panic("it should be dancing")
  bird.advance([], dance.beat_end + lateness, Memory(), :jam)
  expect bird.dance?.move == if is_dropped { groove() } else { dance.move }
}

test "any drumming at all leaves the bird on its feet" (taps: List<(u8, u8)>) {
  var bird = Bird(1)
  for (gap, weight) in taps {
    at = bird.ear.now + 6 * Int(gap)
    bird.advance([Sound { at, weight: weight % 10 + 1 }], at, Memory(), :jam)
    expect (bird.dance is none) == (bird.ear.pulse() is none)
  }
}

test "applause counts once for a performance, and not at all for keeping time" {
  var bird = Bird(1)
  drum(edit bird, 7)
  expect bird.take_applause() is none
  drum(edit bird, 3)
  expect bird.take_applause() == bird.dance?.move
  drum(edit bird, 1)
  expect bird.take_applause() is none
}

test "applause that comes just as a move begins is for the one before" {
  var bird = Bird(1)
  drum(edit bird, 8)
  first = bird.dance?.move else panic("it should be dancing")
  drum(edit bird, first.beats() + groove().beats() + 1)
  expect bird.dance?.move != first and bird.dance?.move != groove()
  expect bird.take_applause() == first
}

test "a new move takes over the applause after 0.6 seconds, even if it's a repeat" {
  (delay, counts) = each((599, false), (600, true))
  var bird = bored_of_stomps()
  expect bird.dance?.started == bird.ear.now and bird.take_applause() == stomps
  bird.advance([], bird.ear.now + delay, Memory(), :jam)
  expect (bird.take_applause() == stomps) == counts
}

test "applause may come a little after the music stops, but not long after" {
  (delay, counts) = each((5000, true), (5001, false))
  var bird = Bird(1)
  drum(edit bird, 10)
  bird.advance([], bird.ear.now + delay, Memory(), :jam)
  expect (bird.take_applause() is not none) == counts
}

test "a request made in silence is dropped if the music is too fast, or the move was forgotten" {
  (period, is_kept, is_danced) = each((450, true, true), (449, true, false), (450, false, false))
  var bird = Bird(1)
  expect bird.ask_for(twirl_and_hop) is none
  memory = if is_kept { knowing([twirl_and_hop]) } else { Memory() }
  drum(edit bird, 8, period: period, memory: memory)
  expect (bird.dance?.move == twirl_and_hop) == is_danced and bird.request is none
}

test "a request that's dropped for the tempo is refused once, as it's dropped" {
  var bird = Bird(1), refusals = List<(Int, News)>()
  expect bird.ask_for(twirl_and_hop) is none
  for beat in 1..=20 {
    at = 400 * beat
    news = bird.advance([Sound { at, weight: 10 }], at, knowing([twirl_and_hop]), :jam)
    if news is some(said) { refusals.push((beat, said)) }
    expect (bird.request is none) == (beat >= 8)
  }

  expect refusals == [(8, News.refused(:too_fast))]
}

fn bored_of_stomps() -> Bird {
  var bird = Bird(1)
  drum(edit bird, 4)
  for _ in 0..3 {
    expect bird.ask_for(stomps) is none
    drum(edit bird, 4, memory: knowing([stomps]))
    expect bird.dance?.move == stomps
  }

  bird
}

test "the bird grants a request three times running, but not a fourth" {
  var bird = bored_of_stomps()
  expect bird.ask_for(stomps) == :bored and bird.request is none
}

test "a bored bird refuses in silence too, and doesn't ask for music first" {
  var bird = bored_of_stomps()
  bird.advance([], bird.ear.now + 3000, Memory(), :jam)
  expect bird.ear.pulse() is none
  expect bird.ask_for(stomps) == :bored and bird.request is none
}

test "the bird will nap after dancing 16 beats, and not after 15" {
  var bird = Bird(1)
  drum(edit bird, 4 + 15)
  expect not bird.lie_down() and bird.dance is not none
  drum(edit bird, 1)
  expect bird.lie_down() and bird.dance is none and bird.take_applause() is none
}

test "a nap takes six seconds, and a sound after the first one spoils it" {
  (sound_after, ends_after, news) = each(
    (1000, 6000, News.rested),
    (1001, 1001, :woken),
    (5999, 5999, :woken),
    (6000, 6000, :rested),
  )
  var bird = Bird(1)
  drum(edit bird, 20)
  expect bird.lie_down()
  start = bird.ear.now
  for elapsed in 1..=ends_after {
    at = start + elapsed
    sounds: List<Sound> = if elapsed == sound_after { [Sound { at, weight: 10 }] } else { [] }
    expect bird.advance(sounds, at, Memory(), :jam)
      == if elapsed == ends_after { some(news) } else { none }
  }

  expect bird.is_sleepy() == (news == :woken)
}

test "a drum spoils a nap even if the next frame is long in coming" {
  var bird = Bird(1)
  drum(edit bird, 20)
  expect bird.lie_down()
  start = bird.ear.now
  tap = Sound { at: start + 2000, weight: 10 }
  expect bird.advance([tap], start + 10_000, Memory(), :jam) == :woken
}

// Drums a rhythm at 120 beats a minute, and lets the bird act at each stroke.
fn play(edit bird: Bird, rhythm: Str, memory: Memory = Memory()) {
  for letter in rhythm.bytes {
    at = bird.ear.now + 500
    bird.advance([stroke(letter, at)], at, memory, :jam)
  }
}

test "the bird drops the count as it lies down, and needs three new Booms to find it again" {
  var bird = Bird(1)
  play(edit bird, "BTT".repeat(5))
  expect not bird.lie_down() and bird.ear.bar() == 3
  play(edit bird, "BTT".repeat(3))
  expect bird.lie_down() and bird.ear.bar() is none
  play(edit bird, "BTTBTT")
  expect not bird.is_napping() and bird.ear.bar() is none
  play(edit bird, "B")
  expect bird.ear.bar() == 3
}

// Drums a rhythm, and gives a letter for what the bird does from each stroke: S for stomps, W for
// the twirl and hop, M for any other move, and a dot for keeping time. A move's later beats are
// dashes.
fn watch(edit bird: Bird, rhythm: Str, memory: Memory = Memory()) -> Text {
  var seen = ""
  for beat in 0..rhythm.size {
    play(edit bird, rhythm[beat..beat + 1], memory: memory)
    dance = bird.dance else panic("it should be dancing")
    seen.add(match dance.move {
      _ if dance.move.is_groove() => "."
      _ if dance.beats_done() > 0 => "-"
      _ if dance.move == stomps => "S"
      _ if dance.move == twirl_and_hop => "W"
      else => "M"
    })
  }

  seen
}

// A bird that has the count, and is keeping time. The next beat is a one.
fn ready_for(bar: Str, seed: Int = 1) -> Bird {
  var bird = Bird(seed)
  play(edit bird, bar.repeat(5))
  while not watch(edit bird, bar).ends_with(".") {}
  bird
}

test "once it has the count, every move begins with a Boom, after the shortest pause that it may" {
  bar = each("BT", "BTT", "BTDT")
  var bird = Bird(each(0..6))
  play(edit bird, bar.repeat(4))
  seen = watch(edit bird, bar.repeat(30))
  for beat, letter in seen.bytes {
    if letter != 'M' { continue }
    expect beat % bar.size == 0
    pause = beat - 1 - (seen[..beat].find_last('-') else continue)
    expect 3 <= pause < 3 + bar.size
  }

  expect seen.count("M") >= 4
}

test "with no count, it keeps time for four beats after each experiment" {
  rhythm = each("DDDDD", "BBBBB", "BTTTT")
  var bird = Bird(1)
  play(edit bird, rhythm)
  seen = watch(edit bird, rhythm.repeat(20))
  expect seen.count("M") > 6 and seen.count("-....M") == seen.count("M") - 1
  expect bird.ear.bar() is none and bird.ear.pulse()?.beats_a_minute() == 120
}

test "a request waits for a one, and follows at once if the move before it ends on one" {
  memory = knowing([stomps, twirl_and_hop])
  var bird = ready_for("BTT")
  expect bird.ask_for(stomps) is none and watch(edit bird, "B", memory: memory) == "S"
  expect bird.ask_for(twirl_and_hop) is none
  expect watch(edit bird, "TTBTT", memory: memory) == "---.." and bird.request == twirl_and_hop
  expect watch(edit bird, "B", memory: memory) == "W" and bird.request is none
  expect bird.ask_for(stomps) is none and watch(edit bird, "TTBTT", memory: memory) == "--S--"
}

test "after a move that's being practiced, the pause lasts three beats and on to a one" {
  (bar, move, seen) = each(
    ("BTT", stomps, "S---....."),
    ("BTT", twirl_and_hop, "W--..."),
    ("BT", stomps, "S---...."),
    ("BT", twirl_and_hop, "W--..."),
    ("BTDT", stomps, "S---...."),
    ("BTDT", twirl_and_hop, "W--....."),
  )
  var bird = ready_for(bar)
  expect bird.ask_for(move) is none
  expect watch(edit bird, bar.repeat(seen.size / bar.size), memory: practicing([move])) == seen
  expect watch(edit bird, "B", memory: practicing([move])) != "."
}

test "a request begins within the pause, but a refused one leaves the pause as it was" {
  (earlier_times, news, seen) = each((0, none, "S--"), (2, some(News.refused(:bored)), "..."))
  memory = practicing([stomps])
  var bird = ready_for("BTT")
  for _ in 0..earlier_times { bird.boredom.note(stomps) }
  expect bird.ask_for(stomps) is none and watch(edit bird, "BTTBTT", memory: memory) == "S---.."
  bird.request = stomps
  at = bird.ear.now + 500
  expect bird.advance([stroke('B', at)], at, memory, :jam) == news and bird.request is none
  expect watch(edit bird, "TT", memory: memory) == seen[1..]
}

test "a request that has become too fast is refused on the one, and no sooner" {
  memory = knowing([fans_then_hops, twirl_and_hop])
  var bird = ready_for("BTT"), refusals = List<(Int, News)>()
  expect bird.ask_for(fans_then_hops) is none
  play(edit bird, "B", memory: memory)
  expect bird.ask_for(twirl_and_hop) is none
  var at = bird.ear.now
  for beat in 1..=12 {
    at += 500 - 12 * beat
    news = bird.advance([stroke("BTT"[beat % 3], at)], at, memory, :jam)
    later = bird.advance([], at + 100, memory, :jam)
    if (news else later) is some(said) { refusals.push((beat, said)) }
    expect (bird.request is none) == (beat >= 9)
  }

  expect refusals == [(9, News.refused(:too_fast))]
}

test "a move is danced to its end, whatever becomes of the count" {
  (rhythm, bar) = each(("BTBTBTDT", some(4)), ("DTDTBTDT", 4), ("DTDTDTDT", none), ("BTBTBTBT", 2))
  var bird = ready_for("BTDT")
  expect bird.ask_for(fans_then_hops) is none
  expect watch(edit bird, rhythm, memory: knowing([fans_then_hops])) == "M-------"
  expect bird.ear.bar().map(beats => Int(beats)) == bar
}

test "when the count changes, the bird comes back in on the first of the new ones" {
  memory = knowing([fans_then_hops, stomps])
  var bird = ready_for("BTDT")
  expect bird.ask_for(stomps) is none and watch(edit bird, "BTTB", memory: memory) == "S---"
  expect bird.ask_for(fans_then_hops) is none and watch(edit bird, "T", memory: memory) == "M"
  expect bird.ask_for(stomps) is none
  expect watch(edit bird, "TBTTBTTB", memory: memory) == "-------S" and bird.ear.bar() == 3
}

test "keeping time that was planned for one count ends at the one of another" {
  var bird = ready_for("BTDT")
  expect bird.ask_for(stomps) is none
  expect watch(edit bird, "BTBTB", memory: practicing([stomps])) == "S---."
  expect bird.ask_for(stomps) is none
  expect watch(edit bird, "TB", memory: practicing([stomps])) == ".S" and bird.ear.bar() == 2
}

test "a pause in which the count is lost is made up to four beats" {
  memory = practicing([stomps])
  var bird = ready_for("BTT")
  expect bird.ask_for(stomps) is none and watch(edit bird, "BTTBT", memory: memory) == "S---."
  bird.ear.drop_count()
  expect watch(edit bird, "TTT", memory: memory) == "..."
  expect watch(edit bird, "T", memory: memory) != "."
}

test "keeping time of any length earns no applause, and has no part in boredom" {
  (bar, move) = each(("BT", twirl_and_hop), ("BTT", stomps), ("BTDT", twirl_and_hop))
  var bird = ready_for(bar)
  bird.refresh()
  expect bird.ask_for(move) is none
  for beat in 0..6 {
    play(edit bird, bar[beat % bar.size..][..1], memory: practicing([move]))
    if beat == 2 { expect bird.take_applause() == move }
  }

  expect bird.dance?.move.is_groove() == true and bird.take_applause() is none
  expect bird.boredom.recent == [move] and bird.spotlight?.move == move
}

type Stroke = u8 where it == 'B' or it == 'D' or it == 'T'
type Phrase = List<Stroke> where 1 <= it.size <= 5
type Phrases = List<(Phrase, Period, Move?)> where it.size <= 4

test "whatever is drummed or asked for, moves begin on the one, and are danced to their end" (
  phrases: Phrases,
) {
  memory = knowing(phrases.filter_map(phrase => phrase.2))
  var bird = ready_for("BTT")
  for (strokes, period, request) in phrases {
    if request is some(move) { _ = bird.ask_for(move) }
    for beat in 0..6 * strokes.size {
      at = bird.ear.now + period

      // The bird takes a frame for each beat, so with fewer it would fall behind, as in a stall.
      for frame in 1..=8 {
        now = at - period + frame * period / 8
        before = bird.dance
        bird.advance([stroke(strokes[beat % strokes.size], at)], now, memory, :jam)
        (some(earlier), some(dance)) = (before, bird.dance) else continue
        if dance.started == earlier.started { continue }
        expect earlier.move.is_groove() or earlier.beats_done() + 1 == earlier.move.beats()
        expect dance.move.is_groove() or (bird.ear.beats_to_one(dance.started) else 0) == 0
      }
    }
  }
}
