import json
import test_tabs { css, wait }
import ./music/speaker { Speaker }
import ./rules/samples { fanned_bows, knowing, stomps }
import ./visitor { Silence, arrive_knowing, drum }

with test_tabs, Speaker = Silence {}

test "no save loses a move that another tab has kept, even if this one hasn't heard of it" {
  deed = each("dance", "applaud", "nap", "forget")
  tab = arrive_knowing([stomps])
  tab.click("Ask for Outback Stomp")
  if deed == "applaud" { drum(tab, 9) }
  if deed == "nap" { drum(tab, 20) }
  tab.store(:local, "cockatoo", json.encode(knowing([stomps, fanned_bows])), is_heard: false)
  match deed {
    "dance" => drum(tab, 5)
    "applaud" => tab.press("space")
    "nap" => {
      tab.click("Nap")
      wait(7s)
    }
    else => {
      tab.click("Forget Outback Stomp")
      tab.click(css("dialog .danger"))
    }
  }

  // A save brings this tab up to date, so the move shows only if there was one.
  expect tab.is_visible("Sunday Royal Bow")
  tab.reload()
  expect tab.is_visible("Sunday Royal Bow")
}
