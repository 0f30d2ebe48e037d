// The whole way from a tune's score to the bird's dance.
import ../rules/body { Gesture }
import ../rules/counter { Bar }
import ../rules/moves { Move, Step }
import ../rules/samples { fanned_bows, knowing, stomps, twirl_and_hop }
import ./band { Band, Tempo }
import ./tunes { Tune }

// A move that the bird began, and the beats that it kept time after it.
data Entrance { move: Move, at: Int, pause: Int = 0 }

data Show {
  band: Band,
  bird: Bird,
  memory: Memory,
  air: Air = Air(),
  // These are the Booms that have been played.
  booms: List<Int> = [],
  entrances: List<Entrance> = [],
}

fn Show.new(tune: Tune, seed: Int, memory: Memory) -> Show {
  Show { band: Band(tune, 0), bird: Bird(seed), memory }
}

fn Show.play_frame(edit self, tempo: Tempo) {
  now = @bird.ear.now + 50
  for note in @band.upcoming_notes(now, tempo) { @air.carry(note) }
  for sound in @air.queued {
    if sound.is_boom and sound.at <= now { @booms.push(sound.at) }
  }

  last_beat = @bird.dance?.beat_start
  _ = @air.reach(edit @bird, now, @memory, :show)
  dance = @bird.dance else return
  if dance.beat_start == last_beat { return }
  if dance.move.is_groove() {
    if edit @entrances.last() is some(latest) { latest.pause += 1 }
  } else if dance.beats_done() == 0 {
    @entrances.push(Entrance { move: dance.move, at: dance.started })
  }
}

// Returns the moves that were begun, if the bird kept its count and began each with a Boom.
fn Show.play_in(edit self, bar: Bar, tempo: Tempo, ms: Int) -> List<Entrance> {
  (end, earlier) = (@bird.ear.now + ms, @entrances.size)
  while @bird.ear.now < end {
    expect @bird.ear.bar() == bar
    @play_frame(tempo)
  }

  entrances = @entrances[earlier..].filter(entrance => entrance.at < end - 50)
  for entrance in entrances { expect @booms.any(boom => (boom - entrance.at).abs() <= 30) }
  entrances
}

fn Show.play_booms(edit self, booms: Int, tempo: Tempo) {
  total = @booms.size + booms
  while @booms.size < total { @play_frame(tempo) }
}

test "from a tune's fifth Boom on, every move begins with a Boom" {
  (tune, bar) = each((Tune.reggae, Bar(4)), (:boogie, 4), (:waltz, 3), (:galop, 2))
  tempo = Tempo(each(tune.tempo, 60, 190))
  var show = Show(tune, 1, each(Memory(), knowing([stomps, fanned_bows, twirl_and_hop])))
  show.play_booms(5, tempo)
  expect show.play_in(bar, tempo, 60_000).size >= 3
}

test "when the Boogie speeds up in mid-move, the bird is back on the one within eight bars" {
  var show = Show(:boogie, 1, knowing([stomps, fanned_bows, twirl_and_hop]))
  show.play_booms(5, 116)
  while show.bird.dance?.move.is_groove() != false { show.play_frame(116) }
  for _ in 0..each(0..8) * 5 { show.play_frame(116) }
  show.play_booms(8, 160)
  expect show.play_in(4, 160, 30_000).size >= 5
}

test "what a new bird invents over a tune lasts whole bars, and is followed by a bar's pause" {
  (tune, bar) = each((Tune.waltz, Bar(3)), (:boogie, 4))
  var show = Show(tune, each(1, 2), Memory())
  show.play_booms(5, Tempo(tune.tempo))
  entrances = show.play_in(bar, Tempo(tune.tempo), 300_000)
  expect entrances.size > 40
  expect entrances.all(entrance => [bar, 2 * bar, 3 * bar].has(entrance.move.beats()))
  expect entrances[..entrances.size - 1].all(entrance => entrance.pause == bar)

  steps = entrances.flat_map(entrance => entrance.move.steps)
  expect steps.any(step => step.beats == 3) == (bar == 3)
  expect steps.any(step => step.beats == 4) == (bar == 4)
}

// Gives how often moves of six beats and of four are begun, in ten minutes of the Waltz.
fn sixes_and_fours(seed: Int) -> (Int, Int) {
  leads = [Gesture.bow, :stomp, :fan, :hop]
  fours = leads.map(lead => Move { steps: [Step { lead, beats: 4 }] })
  sixes =
    leads.map(lead => Move { steps: [Step { lead, beats: 4 }, Step { lead: :kick, beats: 2 }] })
  var show = Show(:waltz, seed, knowing(fours + sixes))
  show.play_booms(5, 144)
  moves = show.play_in(3, 144, 600_000).map(entrance => entrance.move)
  (moves.count(move => sixes.has(move)), moves.count(move => fours.has(move)))
}

test "over the Waltz, it dances both kinds, but moves of whole bars at least twice as often" {
  (sixes, fours) = sixes_and_fours(each(0..4))
  expect sixes >= 2 * fours and fours >= 10
}
