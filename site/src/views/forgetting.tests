import json
import test_tabs { BrowserTab, css, wait }
import ../music/speaker { Speaker }
import ../rules/samples {
  fanned_bows, fans_then_flaps, fans_then_hops, knowing, stomps, twirl_and_hop,
}
import ../visitor {
  FakeSpeaker, applaud_a_move, arrive, arrive_knowing, arrive_practicing, ask_and_wait, billed,
  drum, forget, notices,
}

with test_tabs, Speaker = FakeSpeaker {}

const stomp = "Outback Stomp"
const bow = "Sunday Royal Bow"

// The Stomp has three applause, and the Bow, which is newer, has one.
const taught = [stomps, stomps, stomps, fanned_bows]

fn undo(tab: BrowserTab, name: Str) {
  place = notices(tab).find(forgot(name)) else panic("it should have a notice")
  tab.click(css(":nth-child({place + 1} of .toast) button", text: "Undo"))
}

fn forgot(name: Str) -> Text { "Biscuit forgot the {name}." }

// The name and applause on each card of a list, from the top.
fn cards(tab: BrowserTab, list: Str = "repertoire") -> List<Text> {
  (names, facts) = (tab.texts(css("#{list} h3")), tab.texts(css("#{list} .facts")))
  List.filled_by(names.size, at => "{names[at]} {facts[at].split_text(" · ").list()[1]}")
}

test "Undo brings a move back to the top of its list, in every tab, and that's saved" {
  (tab, other) = (arrive_knowing(taught), arrive())
  forget(tab, stomp)
  for each_tab in [tab, other] { expect cards(each_tab) == ["{bow} ♥ 1"] }
  expect notices(tab) == ["Biscuit forgot the Outback Stomp."] and notices(other).is_empty()
  wait(12s)
  tab.click("Undo")
  expect notices(tab).is_empty()
  for each_tab in [tab, other] { expect cards(each_tab) == ["{stomp} ♥ 3", "{bow} ♥ 1"] }
  tab.reload()
  expect cards(tab) == ["{stomp} ♥ 3", "{bow} ♥ 1"]
}

test "there's no Undo after a cancel, or once the notice is dismissed, left alone or reloaded" {
  tab = arrive_knowing(taught)
  tab.click("Forget {stomp}")
  expect tab.is_visible("The move and its applause will go. You'll have 15 seconds to undo that.")
  tab.click("Cancel")
  expect notices(tab).is_empty()
  forget(tab, stomp)
  expect tab.is_visible("Undo")
  match each("dismiss", "leave", "reload") {
    "dismiss" => tab.click("Dismiss")
    "leave" => wait(20s)
    else => tab.reload()
  }

  expect not tab.is_visible("Undo") and cards(tab) == ["{bow} ♥ 1"]
}

test "the notice has the bird's own name, and stays for 15 seconds" {
  tab = arrive_knowing(taught)
  tab.type("Your bird's name", "Sir Fred")
  forget(tab, stomp)
  wait(14900ms)
  expect notices(tab) == ["Sir Fred forgot the Outback Stomp."]
  wait(200ms)
  expect notices(tab).is_empty()
}

test "the notice stays while it's pointed at, or has the focus" {
  tab = arrive_knowing(taught)
  forget(tab, stomp)
  if each(true, false) { tab.hover("Undo") } else { tab.focus("Undo") }
  wait(20s)
  tab.click("Undo")
  expect cards(tab) == ["{stomp} ♥ 3", "{bow} ♥ 1"]
}

test "each Forget has its own notice, and they can be undone in either order" {
  (first, second) = each(((stomp, 3), (bow, 1)), ((bow, 1), (stomp, 3)))
  tab = arrive_knowing(taught)
  for name in [stomp, bow] { forget(tab, name) }
  expect notices(tab) == [forgot(bow), forgot(stomp)]
  undo(tab, first.0)
  expect cards(tab) == ["{first.0} ♥ {first.1}"] and notices(tab) == [forgot(second.0)]
  undo(tab, second.0)
  expect cards(tab) == ["{second.0} ♥ {second.1}", "{first.0} ♥ {first.1}"]
}

test "a move that's brought back misses a nap that has ended, but not one that's going on" {
  tab = arrive_practicing(taught)
  drum(tab, 20)
  forget(tab, stomp)
  tab.click("Nap")
  if each(true, false) {
    wait(7s)
    tab.click("Undo")
    expect cards(tab, list: "practicing") == ["{stomp} ♥ 3"] and cards(tab) == ["{bow} ♥ 1"]
  } else {
    wait(2500ms)
    tab.click("Undo")
    wait(3s)
    expect tab.is_visible("asleep")
    wait(1s)
    expect cards(tab) == ["{stomp} ♥ 3", "{bow} ♥ 1"]
  }
}

test "applause that another move has had in a second tab stays" {
  (tab, other) = (arrive_knowing(taught), arrive())
  forget(tab, stomp)
  other.click("Ask for {bow}")
  expect applaud_a_move(other) == bow
  tab.click("Undo")
  for each_tab in [tab, other] { expect cards(each_tab) == ["{stomp} ♥ 3", "{bow} ♥ 2"] }
}

fn style(tab: BrowserTab) -> List<Text> { tab.texts(css(".title, .shares li, .paces li")) }

test "the wings and the style come back with a move, and nothing is announced" {
  tab = arrive_knowing(taught + [twirl_and_hop])
  before = style(tab)
  expect before.has("Wings still")
  forget(tab, stomp)
  expect not style(tab).has("Wings still")
  tab.click("Undo")
  wait(1s)
  expect style(tab) == before and notices(tab).is_empty()
}

test "the bird takes no notice of an Undo, and is still bored of the move" {
  set_time_limit(2m)
  tab = arrive_knowing(taught)
  tab.click("Billabong Boogie")
  tab.type("Tempo", "120")
  for _ in 0..3 { ask_and_wait(tab, stomp) }
  ask_and_wait(tab, bow)
  forget(tab, stomp)
  wait(1s)
  tab.click("Undo")
  expect tab.count(css(".heart, .bubble")) == 0
  expect tab.texts(css(".trick:has(.stale) h3")) == [stomp]
  expect tab.is_visible("Bored of this for now")
  tab.click("Ask for {stomp}")
  expect tab.texts(css(".bubble")) == ["Bored of that!"]
  wait(900ms)
  expect billed(tab) == bow and tab.count(css(".billing .lit")) == 4
  expect Speaker.play.calls.all(call => call.args.note.voice is not (:chirp | :applause))
  expect cards(tab) == ["{stomp} ♥ 3", "{bow} ♥ 1"]
}

test "Undo goes by the newest save, both as the move is forgotten and as it's brought back" {
  tab = arrive_knowing(taught)
  tab.click("Forget {stomp}")
  tab.store(:local, "cockatoo", json.encode(knowing(taught + [stomps])), is_heard: false)
  tab.click("Forget it")
  tab.store(:local, "cockatoo", json.encode(knowing([twirl_and_hop])), is_heard: false)
  tab.click("Undo")
  expect cards(tab) == ["{stomp} ♥ 4", "Bonza Pogo Twirl ♥ 1"]
}

test "if two tabs confirm a Forget of one move, only the first can undo it, and only once" {
  set_time_limit(2m)
  (first, second) = (arrive_knowing(taught), arrive())
  for tab in [first, second] { tab.click("Forget {stomp}") }
  for tab in [first, second] { tab.click("Forget it") }
  expect notices(first) == [forgot(stomp)] and notices(second).is_empty()
  first.double_click("Undo")
  for tab in [first, second] { expect cards(tab) == ["{stomp} ♥ 3", "{bow} ♥ 1"] }
}

test "a move that's applauded between a Forget and its Undo loses none of its applause" {
  tab = arrive_knowing(taught)
  tab.click("Ask for {stomp}")
  drum(tab, 9)
  forget(tab, stomp)
  tab.click("Applaud")
  expect cards(tab, list: "practicing") == ["{stomp} ♥ 1"]
  tab.click("Undo")
  expect cards(tab) == ["{stomp} ♥ 4", "{bow} ♥ 1"] and tab.count(css(".trick")) == 2
}

test "a twin that has taken a forgotten move's name keeps it" {
  sunburst = "Velvet Thunder Sunburst"
  tab = arrive_knowing([fans_then_hops, fans_then_hops])
  forget(tab, sunburst)
  tab.store(:local, "cockatoo", json.encode(knowing([fans_then_flaps])))
  tab.click("Undo")
  tab.reload()
  expect cards(tab) == ["{sunburst} No. 2 ♥ 2", "{sunburst} ♥ 1"]
}

test "from the keyboard, F8 and Enter undo, and the keys then drum again" {
  tab = arrive_knowing(taught)
  tab.press_in("Forget {stomp}", "enter")
  for key in ["tab", "enter", "f8"] { tab.press(key) }
  expect tab.is_focused("Undo")
  tab.press("enter")
  expect cards(tab) == ["{stomp} ♥ 3", "{bow} ♥ 1"] and Speaker.play.calls.is_empty()
  tab.press("j")
  expect Speaker.play.calls.size == 1
}
