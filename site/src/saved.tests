import json
import test_tabs { css, wait }
import ./music/speaker { Speaker }
import ./rules/samples { fanned_bows, knowing, stomps, twirl_and_hop }
import ./visitor {
  FakeSpeaker, applaud_a_move, arrive, arrive_knowing, arrive_with, drum, warnings,
}

with test_tabs, Speaker = FakeSpeaker {}

test "no save loses a move that another tab has kept, even if this one hasn't heard of it" {
  deed = each("dance", "applaud", "nap", "forget")
  tab = arrive_knowing([stomps])
  tab.click("Ask for Outback Stomp")
  if deed == "applaud" { drum(tab, 9) }
  if deed == "nap" { drum(tab, 20) }
  tab.store(:local, "cockatoo", json.encode(knowing([stomps, fanned_bows])), is_heard: false)
  match deed {
    "dance" => drum(tab, 5)
    "applaud" => tab.press("space")
    "nap" => {
      tab.click("Nap")
      wait(7s)
    }
    else => visitor.forget(tab, "Outback Stomp")
  }

  // A save brings this tab up to date, so the move shows only if there was one.
  expect tab.is_visible("Sunday Royal Bow")
  tab.reload()
  expect tab.is_visible("Sunday Royal Bow")
}

// This was saved on visit 4, and the Sunday Royal Bow's beats were then changed to 1.5.
const damaged = `{"tricks":[`
  + `[{"steps":[{"lead":"stomp","beats":4}]},{"cheers":3,"is_learned":true}],`
  + `[{"steps":[{"lead":"bow","partner":"fan","beats":1.5}]},{"cheers":1,"is_learned":true}],`
  + `[{"steps":[{"lead":"twirl","beats":2},{"lead":"hop","partner":"quiver","beats":1}]},`
  + `{"cheers":2,"is_learned":false}]`
  + `],"visit":4}`

const one_lost = "Biscuit's save was damaged, and 1 move was lost."
const none_lost = "Biscuit's save was damaged, but no move was lost."

test "a save from before the bird could count opens as it was, with no notice" {
  tab = arrive_with(
    `{"tricks":[[{"steps":[{"lead":"stomp","beats":4}]},`
      + `{"name":"Outback Stomp No. 2","cheers":3,"is_learned":true}],`
      + `[{"steps":[{"lead":"twirl","beats":2},`
      + `{"lead":"hop","partner":"quiver","beats":1}]},`
      + `{"name":"Bonza Pogo Twirl","cheers":2,"is_learned":false}]],"visit":4}`
  )
  expect tab.texts(css("#repertoire .trick")) == ["Outback Stomp No. 2 stomps 4 beats · ♥ 3"]
  expect tab.texts(css("#practicing .trick"))
    == ["Bonza Pogo Twirl twirls, then hops with crest quivers 3 beats · ♥ 2 · up to 133 bpm"]
  expect tab.is_visible("Visit 4") and warnings(tab).is_empty()
}

test "a damaged move is left out, and a notice says so until it's dismissed" {
  tab = arrive_with(damaged)
  expect tab.is_visible("Visit 4")
  expect tab.texts(css("#repertoire h3")) == ["Outback Stomp"]
  expect tab.texts(css("#practicing h3")) == ["Bonza Pogo Twirl"]
  expect tab.texts(css(".facts")) == ["3 beats · ♥ 2 · up to 133 bpm", "4 beats · ♥ 3"]
  wait(1m)
  expect warnings(tab) == [one_lost]
  tab.click("Dismiss")
  drum(tab, 6)
  expect warnings(tab).is_empty()
}

test "once the bird has saved again, the notice doesn't return, and the old text is kept aside" {
  set_time_limit(2m)
  tab = arrive_with(damaged)
  while tab.count(css(".trick")) < 3 { _ = applaud_a_move(tab) }
  expect warnings(tab) == [one_lost]
  tab.reload()
  expect tab.count(css(".trick")) == 3 and warnings(tab).is_empty()
  expect tab.stored(:local, "cockatoo.unread") == damaged
}

test "a save that's cut off gives a new bird and a notice, and a first visit has no notice" {
  expect warnings(arrive()).is_empty()
  cut_off = damaged.first_bytes(45)
  tab = arrive_with(cut_off)
  expect tab.is_visible("Visit 1") and tab.count(css(".trick")) == 0
  expect warnings(tab) == ["Biscuit's save couldn't be read."]
  drum(tab, 6)
  tab.reload()
  expect warnings(tab).is_empty() and tab.stored(:local, "cockatoo.unread") == cut_off
}

test "damage that comes while the page is open is dealt with in the same way, heard or not" {
  (is_heard, earlier) = (each(true, false), each("", json.encode(knowing([stomps])), "junk"))
  tab = if earlier == "" { arrive() } else { arrive_with(earlier) }
  if earlier == "junk" { tab.click("Dismiss") }
  two_lost = damaged.replace("twirl", "whirl")
  tab.store(:local, "cockatoo", two_lost, is_heard: is_heard)
  if not is_heard { drum(tab, 6) }
  expect warnings(tab) == ["Biscuit's save was damaged, and 2 moves were lost."]
  expect tab.texts(css(".facts")) == ["4 beats · ♥ 3"]
  drum(tab, 6)
  tab.reload()
  expect tab.texts(css(".facts")) == ["4 beats · ♥ 3"] and tab.is_visible("Visit 4")
  expect tab.stored(:local, "cockatoo.unread") == two_lost
}

test "the notice is given even if a full rest has the page save as it opens" {
  rested = damaged.replace(`"visit":4`, `"visit":4,"last_danced":"2027-01-01T12:00:00Z"`)
  tab = arrive_with(rested)
  wait(10s)
  expect tab.is_visible("Visit 5") and tab.count(css("#repertoire li")) == 2
  expect warnings(tab) == [one_lost] and tab.stored(:local, "cockatoo.unread") == rested
}

test "two tabs that open a damaged save both carry on from what could be read" {
  (first, second) = (arrive_with(damaged), arrive())
  visitor.forget(first, "Bonza Pogo Twirl")
  drum(second, 6)
  for tab in [first, second] {
    expect tab.texts(css(".trick h3")) == ["Outback Stomp"] and warnings(tab) == [one_lost]
  }

  expect first.stored(:local, "cockatoo.unread") == damaged
}

test "a damaged save stays where it is until there's room to keep it aside" {
  tab = arrive_with(damaged)
  tab.set_storage_full(true)
  visitor.forget(tab, "Bonza Pogo Twirl")
  expect tab.count(css(".trick")) == 1 and tab.stored(:local, "cockatoo") == damaged
  tab.set_storage_full(false)
  drum(tab, 6)
  expect warnings(tab) == [one_lost] and tab.stored(:local, "cockatoo.unread") == damaged
  tab.reload()
  expect tab.texts(css(".trick h3")) == ["Outback Stomp"]
}

test "forgetting the only move that could be read is saved, though it leaves a new bird" {
  save = json.encode(knowing([stomps, fanned_bows])).replace(`"bow"`, `"vow"`)
  tab = arrive_with(save)
  visitor.forget(tab, "Outback Stomp")
  tab.reload()
  expect tab.count(css(".trick")) == 0 and warnings(tab).is_empty()
  expect tab.stored(:local, "cockatoo.unread") == save
}

test "a bird whose only move was damaged can still keep a new one" {
  tab = arrive()
  tab.store(:local, "cockatoo", `{"tricks":[[{"steps":[]},{}]]}`)
  tab.reload()
  applauded = applaud_a_move(tab)
  expect tab.texts(css(".trick h3")) == [applauded]
}

type Place = Int where 0 <= it < 3
type Scrawl = Text where it.size <= 3

test "whatever is written over part of one move, the page keeps the others, and tells of a loss" (
  victim: Place,
  from: u8,
  length: u8,
  scrawl: Scrawl,
) {
  set_time_limit(2m)
  var taught = knowing([stomps, stomps, fanned_bows])
  taught.applaud(twirl_and_hop)
  whole = json.encode(taught).replace(`"visit":1`, `"visit":4`)
  entry = json.parse(whole).at("tricks").item(victim).json()
  start = Int(from) % entry.size
  scrawled = entry[..start] + scrawl + entry[min(start + length, entry.size - 1)..]

  // The page lists the newest move first.
  var others: List<Text> = [
    "Bonza Pogo Twirl twirls, then hops with crest quivers 3 beats · ♥ 1 · up to 133 bpm",
    "Sunday Royal Bow bows with crest fans 4 beats · ♥ 1",
    "Outback Stomp stomps 4 beats · ♥ 2",
  ]
  _ = others.remove(2 - victim)
  save = whole.replace(entry, scrawled)
  tab = arrive_with(save)
  cards = tab.texts(css(".trick"))
  expect cards.filter(card => others.has(card)) == others and tab.is_visible("Visit 4")
  is_json = json.parse_object(save) is not none
  expect warnings(tab)
    == if cards.size < 3 { [one_lost] } else if is_json { [] } else { [none_lost] }
  expect tab.count(css("#repertoire li")) >= if victim == 2 { 2 } else { 1 }
}

test "damage where two moves meet is told as the number of moves that are missing" {
  (join, kept, notice) =
    each(("],,[", 3, none_lost), ("", 1, "Biscuit's save was damaged, and 2 moves were lost."))
  whole = json.encode(knowing([stomps, fanned_bows, twirl_and_hop]))
  save = whole.replace(`],[{"steps":[{"lead":"bow"`, join + `{"steps":[{"lead":"bow"`)
  tab = arrive_with(save)
  expect tab.count(css(".trick")) == kept and tab.is_visible("Bonza Pogo Twirl")
  expect warnings(tab) == [notice]
  drum(tab, 6)
  tab.reload()
  expect tab.count(css(".trick")) == kept and warnings(tab).is_empty()
  expect tab.stored(:local, "cockatoo.unread") == save
}
