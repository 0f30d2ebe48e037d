import ./moves { Step }
import ./salvage { read_whole }
import ./samples { fanned_bows, fans_then_flaps, fans_then_hops, practicing, stomps, twirl_and_hop }

const noon = Moment.epoch() + 12h

fn after_applauding(moves: [Move]) -> Memory {
  var memory = practicing(moves)
  memory.note_dancing(noon)
  memory
}

test "applause keeps an experiment, but it takes rest to learn it" {
  var memory = after_applauding([stomps, stomps])
  expect memory.practicing() == [stomps] and memory.cheers_for(stomps) == 2
  expect memory.repertoire().is_empty()
  expect memory.nap() == [stomps]
  expect memory.repertoire() == [stomps] and memory.practicing().is_empty()
}

test "a nap fixes the two most applauded tricks, and the older one wins a tie" {
  var memory = after_applauding([stomps, fanned_bows, twirl_and_hop, twirl_and_hop])
  expect memory.nap() == [twirl_and_hop, stomps]
  expect memory.practicing() == [fanned_bows]
}

test "half an hour away fixes everything, and starts one new visit" {
  var memory = after_applauding([stomps, fanned_bows, twirl_and_hop])
  expect memory.come_back(noon + 29m).is_empty() and memory.visit == 1
  expect memory.come_back(noon + 30m).size == 3 and memory.visit == 2
  expect memory.come_back(noon + 5h).is_empty() and memory.visit == 2
}

test "a clock that's been set back is no rest" {
  var memory = after_applauding([stomps])
  expect memory.come_back(noon - 5h).is_empty()
}

test "a memory reads back as it was saved" (moves: List<Move>) {
  var memory = after_applauding(moves)
  _ = memory.nap()
  expect json.decode<Memory>(json.encode(memory)) == memory
}

test "a saved move that isn't a whole number of beats is refused" {
  saved = json.encode(after_applauding([stomps]))
  beats = each("1.5", "0", "-4")
  expect json.try_decode<Memory>(saved.replace(`"beats":4`, "\"beats\":{beats}")) is none
}

test "a move takes the first name that's free, and goes by it from before it's kept" {
  sunburst = "Velvet Thunder Sunburst"
  var memory = after_applauding([fans_then_hops])
  expect memory.name_of(fans_then_flaps) == "{sunburst} No. 2"
  memory.applaud(fans_then_flaps)
  expect memory.name_of(third_sunburst) == "{sunburst} No. 3"
  _ = memory.forget(fans_then_hops)
  memory = read_whole(json.encode(memory)) else panic("it should read back")
  expect memory.name_of(third_sunburst) == sunburst
  for move in [fans_then_hops, third_sunburst] { memory.applaud(move) }
  expect memory.practicing().map(move => memory.name_of(move))
    == ["{sunburst} No. 2", sunburst, "{sunburst} No. 3"]
}

test "a move with no name of its own in a save doesn't take that of a later one" {
  sunburst = "Velvet Thunder Sunburst"
  memory = Memory().with_tricks([
    (fans_then_hops, Trick {}),
    (fans_then_flaps, Trick { name: sunburst }),
    (third_sunburst, Trick { name: sunburst }),
  ])
  expect memory.practicing().map(move => memory.name_of(move))
    == ["{sunburst} No. 2", sunburst, "{sunburst} No. 3"]
}

fn forget_kept(edit memory: Memory, move: Move) -> Forgotten {
  memory.forget(move) else panic("it should be kept")
}

test "a move that's brought back is the newest, and the others stay as they've become" {
  var memory = after_applauding([stomps, stomps, stomps, fanned_bows])
  forgotten = forget_kept(edit memory, stomps)
  expect memory.forget(stomps) is none and memory.nap() == [fanned_bows]
  memory.applaud(twirl_and_hop)
  memory.undo_forget(forgotten)
  expect memory.practicing() == [twirl_and_hop, stomps] and memory.repertoire() == [fanned_bows]
  expect memory.tricks.get(stomps) == Trick { name: "Outback Stomp", cheers: 3 }
}

test "a move comes back under its own name, unless another has taken that" {
  sunburst = "Velvet Thunder Sunburst"
  var memory = after_applauding([fans_then_hops, fans_then_flaps])
  first = forget_kept(edit memory, fans_then_hops)
  second = forget_kept(edit memory, fans_then_flaps)
  memory.undo_forget(second)
  memory.applaud(third_sunburst)
  memory.undo_forget(first)
  expect [fans_then_flaps, third_sunburst, fans_then_hops].map(move => memory.name_of(move))
    == ["{sunburst} No. 2", sunburst, "{sunburst} No. 3"]
}

test "a move that has been kept again keeps its new name, and has all its applause" {
  (before, after) = each((3, 5), (999_998, 999_999))
  was_learned = each(true, false)
  var memory = Memory().with_tricks([
    (stomps, Trick { name: "Outback Stomp No. 2", cheers: before, is_learned: was_learned }),
  ])
  forgotten = forget_kept(edit memory, stomps)
  for move in [stomps, stomps, fanned_bows] { memory.applaud(move) }
  if not was_learned { _ = memory.nap() }
  memory.undo_forget(forgotten)
  expect memory.tricks.keys() == [fanned_bows, stomps]
  expect memory.tricks.get(stomps)
    == Trick { name: "Outback Stomp", cheers: after, is_learned: true }
}

const third_sunburst = Move {
  steps: [Step { lead: :fan, partner: :stomp, beats: 4 }, Step { lead: :fan, beats: 2 }],
}

const four_moves = [stomps, fans_then_hops, fans_then_flaps, third_sunburst]

type Sample = Int where 0 <= it < 4
type Minutes = Int where 0 <= it <= 40

type Event =
  | applaud(Sample)
  | applaud_all
  | forget(Sample)
  | undo(u8)
  | nap
  | dance
  | leave_for(Minutes)

data Card { move: Move, name: Text, cheers: Int = 0, is_learned: Bool = false }

fn name_among(cards: [Card], move: Move) -> Text {
  if cards.first_where(card => card.move == move) is some(card) { return card.name }
  usual = if move == stomps { "Outback Stomp" } else { "Velvet Thunder Sunburst" }
  names = ["", " No. 2", " No. 3"].map(number => usual + number)
  names.first_where(name => cards.all(card => card.name != name)) else panic("three are enough")
}

fn applaud_card(edit cards: List<Card>, move: Move) {
  if not cards.any(card => card.move == move) {
    cards.push(Card { move, name: name_among(cards, move) })
  }

  for edit card in cards {
    if card.move == move { card.cheers += 1 }
  }
}

fn bring_card_back(edit cards: List<Card>, take card: Card) {
  if cards.find_where(other => other.move == card.move) is some(place) {
    again = cards.remove(place)
    card.name = again.name
    card.cheers += again.cheers
    if again.is_learned { card.is_learned = true }
  } else if cards.any(other => other.name == card.name) {
    card.name = name_among(cards, card.move)
  }

  cards.push(card)
}

// Learns the oldest of the most applauded cards that aren't yet learned.
fn learn_best_card(edit cards: List<Card>) -> List<Move> {
  most = cards.filter(card => not card.is_learned).map(card => card.cheers).max()
  best = cards.find_where(card => not card.is_learned and card.cheers == most) else return []
  cards[best].is_learned = true
  [cards[best].move]
}

test "a memory agrees with a plain list of cards, though it's saved after every event" (
  events: List<Event>,
) {
  var memory = Memory(), now = noon
  var cards = List<Card>(), visit = 1, minutes_idle: Int? = none
  var notices = List<(Forgotten, Card)>()
  for event in events {
    match event {
      :applaud(sample) => {
        memory.applaud(four_moves[sample])
        applaud_card(edit cards, four_moves[sample])
      }
      :applaud_all => for move in four_moves {
        memory.applaud(move)
        applaud_card(edit cards, move)
      }
      :forget(sample) => {
        forgotten = memory.forget(four_moves[sample])
        place = cards.find_where(card => card.move == four_moves[sample])
        expect (forgotten is none) == (place is none)
        if place is some(at) {
          notices.push((forgotten else panic("it was kept"), cards.remove(at)))
        }
      }
      :undo(pick) => if not notices.is_empty() {
        (forgotten, card) = notices.remove(Int(pick) % notices.size)
        memory.undo_forget(forgotten)
        bring_card_back(edit cards, card)
      }
      :nap => {
        first = learn_best_card(edit cards)
        expect memory.nap() == first + learn_best_card(edit cards)
      }
      :dance => {
        memory.note_dancing(now)
        minutes_idle = 0
      }
      :leave_for(minutes) => {
        now += 1m * minutes
        minutes_idle = minutes_idle.map(idle => idle + minutes)
        var learned = List<Move>()
        if minutes_idle is some(idle) and idle >= 30 {
          learned = cards.filter(card => not card.is_learned).map(card => card.move)
          for edit card in cards { card.is_learned = true }
          visit += 1
          minutes_idle = none
        }

        expect memory.come_back(now) == learned
      }
    }

    memory = read_whole(json.encode(memory)) else panic("it should read back")
    expect four_moves.all(move => memory.name_of(move) == name_among(cards, move))
    expect memory.visit == visit
    expect memory.repertoire() == cards.filter(card => card.is_learned).map(card => card.move)
    expect memory.practicing() == cards.filter(card => not card.is_learned).map(card => card.move)
    expect cards.all(card => memory.cheers_for(card.move) == card.cheers)
  }
}
