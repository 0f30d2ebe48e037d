// Whether things fit their panels and the screen, which takes a real browser.
import json
import test_tabs { BoundingBox, BrowserTab, becomes_true, css, open_blank_tab, wait }
import ./music/speaker { Speaker }
import ./rules/moves { Move, Step }
import ./rules/samples { fanned_bows, knowing, stomps, twirl_and_hop }
import ./visitor { Silence, ask_and_wait, shown_count }

with test_tabs, Speaker = Silence {}

const long_name = "Billabong Sideways Headbang No. 2"

const long_move = Move {
  steps: [
    Step { lead: :shuffle, partner: :headbang, beats: 4 },
    Step { lead: :spread, partner: :ripple, beats: 4 },
    Step { lead: :twirl, partner: :quiver, beats: 4 },
  ],
}

fn save_with_long_move() -> Text {
  memory = knowing([stomps, fanned_bows, long_move])
  json.encode(memory).replace(memory.name_of(long_move), long_name)
}

fn open_narrow(width: Int, has_touch: Bool, save: Str?) -> BrowserTab {
  tab = open_blank_tab()
  if has_touch { tab.add_touch_screen() }
  tab.resize(width, 568)
  tab.store(:local, "cockatoo", save)
  tab.visit("/")
  tab.set_frame_rate(4)
  tab
}

fn screen(width: Int, height: Int) -> BoundingBox {
  BoundingBox { x: 0.0, y: 0.0, width: F64(width), height: F64(height) }
}

// Boxes are measured in fractions of a pixel, and may be rounded.
fn holds(outer: BoundingBox, inner: BoundingBox) -> Bool {
  inner.x > outer.x - 0.5
    and inner.y > outer.y - 0.5
    and inner.x + inner.width < outer.x + outer.width + 0.5
    and inner.y + inner.height < outer.y + outer.height + 0.5
}

fn are_within(tab: BrowserTab, selector: Str, outer: BoundingBox) -> Bool {
  tab.bounding_boxes(css(selector)).all(inner => holds(outer, inner))
}

test "on a narrow phone the jukebox fits, and so does a notice, whose Undo can be tapped" {
  set_time_limit(2m)
  width = each(320, 344)
  tab = open_narrow(width, true, json.encode(knowing([stomps, fanned_bows, twirl_and_hop])))
  expect not tab.overflows_horizontally(css("html"))
  expect are_within(tab, ".jukebox *", tab.bounding_box(css(".jukebox")))
  tab.scroll_by(css(".jukebox"), 0.0, 5000.0)
  tab.scroll_by(css(".tricks"), 0.0, -100.0)
  tab.tap("Forget Bonza Pogo Twirl")
  tab.tap("Forget it")
  wait(1s)
  expect are_within(tab, ".toast, .toast button", screen(width, 568))
  expect tab.count(css(".toast button")) == 2 and tab.count(css(".trick")) == 2
  tab.tap("Undo")
  expect tab.count(css(".trick")) == 3
}

fn expect_billing_to_fit(tab: BrowserTab) {
  expect are_within(tab, ".billing *", tab.bounding_box(css(".stage")))
  expect not tab.overflows_horizontally(css(".billing, .billing *"))
  guess = tab.bounding_box(css(".guess"))
  expect tab.bounding_boxes(css(".billing *")).all(box => not box.overlaps(guess))
}

test "on a narrow stage, the heading, name and dots of a move are clear of the edge and the tempo" {
  set_time_limit(2m)
  is_new = each(true, false)
  tab = open_narrow(320, false, if is_new { none } else { save_with_long_move() })
  tab.click("Wattle Waltz")
  expect becomes_true(20s, () => shown_count(tab) == "in 3")
  if is_new {
    expect becomes_true(20s, () => tab.is_visible("Trying something new"))
  } else {
    ask_and_wait(tab, long_name)
    expect tab.count(css(".billing i")) == 12
  }

  expect_billing_to_fit(tab)
}

// This takes in each side of every width at which the layout changes.
const widths = [320, 344, 359, 360, 390, 480, 639, 640, 768, 999, 1000, 1280]

// The panels are no wider than the screen, and hold all that's in them. Pictures may be cropped,
// a field scrolls its own text, and an open dialog takes in the list of notices, which isn't its
// own.
fn expect_panels_to_fit(tab: BrowserTab, panels: [Str], width: Int) {
  expect not tab.overflows_horizontally(css("html"))
  for panel in panels {
    boxes = tab.bounding_boxes(css(panel))
    expect boxes.all(box => box.x >= 0.0 and box.x + box.width <= F64(width))
    contents = "{panel} :not(svg *, .stage > svg, .sr-only, .toasts)"
    for inner in tab.bounding_boxes(css(contents)) { expect boxes.any(box => holds(box, inner)) }
    expect not tab.overflows_horizontally(css("{contents}:not(svg, input)"))
  }
}

test "from 320 pixels up, everything fits its panel and the screen, even with the longest words" {
  set_time_limit(5m)
  save = save_with_long_move()
    .replace(`"visit":1`, `"visit":999999`)
    .replace(`"cheers":1`, `"cheers":999999`)
  tab = open_narrow(320, each(true, false), save)
  tab.type("Your bird's name", "W".repeat(14))
  tab.click("Wattle Waltz")
  expect becomes_true(20s, () => shown_count(tab) == "in 3")
  ask_and_wait(tab, long_name)

  panels = [".page > header", ".stage", ".hearing", ".pad", ".profile", ".jukebox", ".trick"]
  for width in widths {
    tab.resize(width, 800)
    expect_panels_to_fit(tab, panels, width)
    expect_billing_to_fit(tab)
  }

  for (button, panel) in [
    ("How it works", "dialog[open]"),
    ("Let's dance", ".tricks"),
    ("Forget {long_name}", "dialog[open]"),
    ("Forget it", ".toast"),
  ] {
    tab.click(button)
    wait(1s)
    for width in widths {
      // In a shorter window the guide scrolls, as it should.
      tab.resize(width, 1400)
      expect_panels_to_fit(tab, [panel], width)
    }
  }
}
