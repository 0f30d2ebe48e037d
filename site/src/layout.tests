// Whether things fit their panels and the screen, which takes a real browser.
import json
import test_tabs { BoundingBox, BrowserTab, becomes_true, css, wait }
import ./music/speaker { Speaker }
import ./rules/body { Gesture }
import ./rules/moves { Move, Step }
import ./rules/samples { fanned_bows, knowing, stomps, twirl_and_hop }
import ./visitor {
  FakeSpeaker, arrive, arrive_knowing, arrive_with, ask_and_wait, notices, shown_count,
}

with test_tabs, Speaker = FakeSpeaker {}

const long_name = "Billabong Sideways Headbang No. 2"

const long_move = Move {
  steps: [
    Step { lead: :shuffle, partner: :headbang, beats: 4 },
    Step { lead: :spread, partner: :ripple, beats: 4 },
    Step { lead: :twirl, partner: :quiver, beats: 4 },
  ],
}

fn save_with_long_move() -> Text {
  memory = knowing([stomps, fanned_bows, long_move])
  json.encode(memory).replace(memory.name_of(long_move), long_name)
}

fn many_moves() -> List<Move> {
  Gesture.all[1..7].map(lead => Move { steps: [Step { lead, beats: 4 }] })
}

// Frames are slow in a real browser, so this tab has few.
fn open_on(width: Int, height: Int, has_touch: Bool, save: Str?) -> BrowserTab {
  tab = arrive_with(save, screen: (width, height), has_touch: has_touch)
  tab.set_frame_rate(4)
  tab
}

fn screen(width: Int, height: Int) -> BoundingBox {
  BoundingBox { x: 0.0, y: 0.0, width: F64(width), height: F64(height) }
}

// Boxes are measured in fractions of a pixel, and may be rounded.
fn holds(outer: BoundingBox, inner: BoundingBox) -> Bool {
  inner.x > outer.x - 0.5
    and inner.y > outer.y - 0.5
    and inner.x + inner.width < outer.x + outer.width + 0.5
    and inner.y + inner.height < outer.y + outer.height + 0.5
}

fn are_within(tab: BrowserTab, selector: Str, outer: BoundingBox) -> Bool {
  tab.bounding_boxes(css(selector)).all(inner => holds(outer, inner))
}

test "on a narrow phone the jukebox fits, and so does a notice, whose Undo can be tapped" {
  set_time_limit(2m)
  width = each(320, 344)
  tab = open_on(width, 568, true, json.encode(knowing([stomps, fanned_bows, twirl_and_hop])))
  expect not tab.overflows_horizontally(css("html"))
  expect are_within(tab, ".jukebox *", tab.bounding_box(css(".jukebox")))
  tab.scroll_by(css(".jukebox"), 0.0, 5000.0)
  tab.scroll_by(css(".tricks"), 0.0, -100.0)
  tab.tap("Forget Bonza Pogo Twirl")
  tab.tap("Forget it")
  wait(1s)
  expect are_within(tab, ".toast, .toast button", screen(width, 568))
  expect tab.count(css(".toast button")) == 2 and tab.count(css(".trick")) == 2
  tab.tap("Undo")
  expect tab.count(css(".trick")) == 3
}

fn expect_billing_to_fit(tab: BrowserTab) {
  expect are_within(tab, ".billing *", tab.bounding_box(css(".stage")))
  expect not tab.overflows_horizontally(css(".billing, .billing *"))
  guess = tab.bounding_box(css(".guess"))
  expect tab.bounding_boxes(css(".billing *")).all(box => not box.overlaps(guess))
}

test "on a narrow stage, the heading, name and dots of a move are clear of the edge and the tempo" {
  set_time_limit(2m)
  is_new = each(true, false)
  tab = open_on(320, 568, false, if is_new { none } else { save_with_long_move() })
  tab.click("Wattle Waltz")
  expect becomes_true(20s, () => shown_count(tab) == "in 3")
  if is_new {
    expect becomes_true(20s, () => tab.is_visible("Trying something new"))
  } else {
    ask_and_wait(tab, long_name)
    expect tab.count(css(".billing i")) == 12
  }

  expect_billing_to_fit(tab)
}

// This takes in each side of every width at which the layout changes.
const widths = [320, 344, 359, 360, 390, 480, 639, 640, 768, 999, 1000, 1280]

// The panels are no wider than the screen, and hold all that's in them. Pictures may be cropped,
// a field scrolls its own text, and an open dialog takes in the list of notices, which isn't its
// own.
fn expect_panels_to_fit(tab: BrowserTab, panels: [Str], width: Int) {
  expect not tab.overflows_horizontally(css("html"))
  for panel in panels {
    boxes = tab.bounding_boxes(css(panel))
    expect boxes.all(box => box.x >= 0.0 and box.x + box.width <= F64(width))
    contents = "{panel} :not(svg *, .stage > svg, .sr-only, .toasts)"
    for inner in tab.bounding_boxes(css(contents)) { expect boxes.any(box => holds(box, inner)) }
    expect not tab.overflows_horizontally(css("{contents}:not(svg, input)"))
  }
}

test "from 320 pixels up, everything fits its panel and the screen, even with the longest words" {
  set_time_limit(5m)
  save = save_with_long_move()
    .replace(`"visit":1`, `"visit":999999`)
    .replace(`"cheers":1`, `"cheers":999999`)
  tab = open_on(320, 568, each(true, false), save)
  tab.type("Your bird's name", "W".repeat(14))
  tab.click("Wattle Waltz")
  expect becomes_true(20s, () => shown_count(tab) == "in 3")
  ask_and_wait(tab, long_name)

  panels = [".page > header", ".stage", ".hearing", ".pad", ".profile", ".jukebox", ".trick"]
  for width in widths {
    tab.resize(width, 800)
    expect_panels_to_fit(tab, panels, width)
    expect_billing_to_fit(tab)
  }

  for (button, panel) in [
    ("How it works", "dialog[open]"),
    ("Let's dance", ".tricks"),
    ("Forget {long_name}", "dialog[open]"),
    ("Forget it", ".toast"),
  ] {
    tab.click(button)
    wait(1s)
    for width in widths {
      // In a shorter window the guide scrolls, as it should.
      tab.resize(width, 1400)
      expect_panels_to_fit(tab, [panel], width)
    }
  }
}

test "on a phone, the guide opens at its top" {
  set_time_limit(2m)
  tab = arrive()
  tab.resize(360, 640)
  tab.click("How it works")
  expect tab.bounding_box(css("dialog[open] h2")).y > 0.0
}

test "on a phone the page fits, and the bird stays in sight above the jukebox" {
  tab = arrive_knowing([fanned_bows, twirl_and_hop])
  tab.resize(360, 740)
  tab.click("Billabong Boogie")
  tab.scroll_by(css(".jukebox"), 0.0, 500.0)
  wait(1s)
  expect not tab.overflows_horizontally(css("html"))
    and not tab.overflows_horizontally(css(".records"))
  expect tab.bounding_box(css(".stage")).y == 0.0
}

test "on a phone, the count and all four paces have room" {
  set_time_limit(2m)
  tab = arrive_knowing([stomps, fanned_bows, twirl_and_hop])
  tab.resize(each(320, 390), 740)
  tab.click("Galah Galop")
  wait(5s)
  expect shown_count(tab) == "in 2"
  expect not tab.bounding_box(css(".count")).overlaps(tab.bounding_box(css(".billing")))
  expect not tab.overflows_horizontally(css(".paces"))
  lines = tab.bounding_boxes(css(".paces span"))
  expect lines.size == 4 and lines.all(line => line.y == lines[0].y and line.height < 20.0)
}

const last_button = "#repertoire li:last-child button:last-child"

test "in a narrow window, a tune that gets the focus isn't behind the stage" {
  set_time_limit(2m)
  tab = arrive_knowing(many_moves())
  tab.resize(900, 800)
  tab.focus(css(last_button))
  while not tab.is_focused("Galah Galop") { tab.press("shift+tab") }
  expect not tab.bounding_box("Galah Galop").overlaps(tab.bounding_box(css(".stage")))
}

test "the keyboard reaches every control, and each is in sight while it has the focus" {
  set_time_limit(5m)
  (width, height) = each((360, 740), (900, 800), (900, 500), (1280, 800))
  tab = arrive_knowing(many_moves())
  tab.resize(width, height)
  tab.focus(css(last_button))
  controls = tab.count(css("button, input:enabled"))
  for (key, end) in [("shift+tab", "How it works"), ("tab", css(last_button))] {
    for _ in 1..controls {
      tab.press(key)
      focused = tab.bounding_box(css(":focus"))
      expect 0.0 < focused.y + focused.height / 2.0 < F64(height)
      expect not focused.overlaps(tab.bounding_box(css(".stage")))
    }

    expect tab.is_focused(end)
  }
}

fn is_clear_of_notices(tab: BrowserTab, target: Str) -> Bool {
  not tab.bounding_box(target).overlaps(tab.bounding_box(css(".toasts")))
}

test "by touch, notices that pile up fit the screen, and hide neither a card nor the question" {
  set_time_limit(5m)
  (width, height) = each((320, 568), (360, 740), (740, 360), (1280, 720))
  memory = knowing(many_moves())
  names = memory.repertoire().map(move => memory.name_of(move))
  tab = open_on(width, height, true, json.encode(memory))

  // Each of these has the last card, in its turn.
  for at, name in names {
    tab.focus("Forget {name}")
    expect at == 0 or is_clear_of_notices(tab, "Forget {name}")
    tab.tap("Forget {name}")
    expect at == 0 or is_clear_of_notices(tab, "Forget it")
    tab.tap("Forget it")
  }

  pile = tab.bounding_box(css(".toasts"))
  expect pile.x >= 0.0 and pile.x + pile.width <= F64(width) and pile.y + pile.height <= F64(height)
  expect not tab.overflows_horizontally(css(".toasts"))
  oldest = css(":nth-last-child(1 of .toast) button", text: "Undo")
  for _ in names {
    expect tab.bounding_box(oldest).height >= 40.0
    tab.tap(oldest)
    wait(1s)
  }

  expect tab.texts(css("#repertoire h3")) == names.reversed() and notices(tab).is_empty()
}
