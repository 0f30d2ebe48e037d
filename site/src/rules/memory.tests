import ./samples { fanned_bows, stomps, twirl_and_hop }

const noon = Moment.epoch() + 12h

fn after_applauding(moves: [Move]) -> Memory {
  var memory = Memory()
  memory.note_dancing(noon)
  for move in moves { memory.applaud(move) }
  memory
}

test "applause keeps an experiment, but it takes rest to learn it" {
  var memory = after_applauding([stomps, stomps])
  expect memory.practicing() == [stomps] and memory.cheers_for(stomps) == 2
  expect memory.repertoire().is_empty()
  expect memory.nap() == [stomps]
  expect memory.repertoire() == [stomps] and memory.practicing().is_empty()
}

test "a nap fixes the two most applauded tricks, and the older one wins a tie" {
  var memory = after_applauding([stomps, fanned_bows, twirl_and_hop, twirl_and_hop])
  expect memory.nap() == [twirl_and_hop, stomps]
  expect memory.practicing() == [fanned_bows]
}

test "half an hour away fixes everything, and starts one new visit" {
  var memory = after_applauding([stomps, fanned_bows, twirl_and_hop])
  expect memory.come_back(noon + 29m).is_empty() and memory.visit == 1
  expect memory.come_back(noon + 30m).size == 3 and memory.visit == 2
  expect memory.come_back(noon + 5h).is_empty() and memory.visit == 2
}

test "a clock that's been set back is no rest" {
  var memory = after_applauding([stomps])
  expect memory.come_back(noon - 5h).is_empty()
}

test "a memory reads back as it was saved" (moves: List<Move>) {
  var memory = after_applauding(moves)
  _ = memory.nap()
  expect json.decode<Memory>(json.encode(memory)) == memory
}

test "a saved move that isn't a whole number of beats is refused" {
  saved = json.encode(after_applauding([stomps]))
  beats = each("1.5", "0", "-4")
  expect json.try_decode<Memory>(saved.replace(`"beats":4`, "\"beats\":{beats}")) is none
}

const three_moves = [stomps, fanned_bows, twirl_and_hop]

type Sample = Int where 0 <= it < 3
type Minutes = Int where 0 <= it <= 40
type Event = applaud(Sample) | applaud_all | forget(Sample) | nap | dance | leave_for(Minutes)

data Card { move: Move, cheers: Int = 0, is_learned: Bool = false }

fn applaud_card(edit cards: List<Card>, move: Move) {
  if not cards.any(card => card.move == move) { cards.push(Card { move }) }
  for edit card in cards {
    if card.move == move { card.cheers += 1 }
  }
}

// Learns the oldest of the most applauded cards that aren't yet learned.
fn learn_best_card(edit cards: List<Card>) -> List<Move> {
  most = cards.filter(card => not card.is_learned).map(card => card.cheers).max()
  best = cards.find_where(card => not card.is_learned and card.cheers == most) else return []
  cards[best].is_learned = true
  [cards[best].move]
}

test "a memory agrees with a plain list of cards, though it's saved after every event" (
  events: List<Event>,
) {
  var memory = Memory(), now = noon
  var cards = List<Card>(), visit = 1, minutes_idle: Int? = none
  for event in events {
    match event {
      :applaud(sample) => {
        memory.applaud(three_moves[sample])
        applaud_card(edit cards, three_moves[sample])
      }
      :applaud_all => for move in three_moves {
        memory.applaud(move)
        applaud_card(edit cards, move)
      }
      :forget(sample) => {
        memory.forget(three_moves[sample])
        cards.retain(card => card.move != three_moves[sample])
      }
      :nap => {
        first = learn_best_card(edit cards)
        expect memory.nap() == first + learn_best_card(edit cards)
      }
      :dance => {
        memory.note_dancing(now)
        minutes_idle = 0
      }
      :leave_for(minutes) => {
        now += 1m * minutes
        minutes_idle = minutes_idle.map(idle => idle + minutes)
        var learned = List<Move>()
        if minutes_idle is some(idle) and idle >= 30 {
          learned = cards.filter(card => not card.is_learned).map(card => card.move)
          for edit card in cards { card.is_learned = true }
          visit += 1
          minutes_idle = none
        }

        expect memory.come_back(now) == learned
      }
    }

    memory = json.decode<Memory>(json.encode(memory))
    expect memory.visit == visit
    expect memory.repertoire() == cards.filter(card => card.is_learned).map(card => card.move)
    expect memory.practicing() == cards.filter(card => not card.is_learned).map(card => card.move)
    expect cards.all(card => memory.cheers_for(card.move) == card.cheers)
  }
}
