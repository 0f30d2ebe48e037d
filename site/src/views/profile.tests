import test_tabs { css, wait }
import ../music/speaker { Speaker }
import ../rules/samples { fanned_bows, stomps }
import ../visitor { FakeSpeaker, arrive, arrive_knowing, drum }

with test_tabs, Speaker = FakeSpeaker {}

test "the style is read from the applause" {
  expect arrive().texts(css(".title")) == ["A fledgling with no style yet"]
  tab = arrive_knowing([stomps, stomps, stomps, fanned_bows])
  expect tab.texts(css(".title")) == ["A thunderfoot with a weakness for bows"]
  expect tab.texts(css(".shares li")) == ["Head 20%", "Feet 60%", "Crest 20%"]
  expect (tab.attribute(css(".blend [data-part=feet]"), "style") else "").contains("60%")
}

test "typing a name neither drums nor applauds, and Enter gives the keys back to the drums" {
  tab = arrive()
  tab.type("Your bird's name", "Sir Fred")
  expect Speaker.play.calls.is_empty()
  tab.press("enter")
  tab.press("f")
  expect Speaker.play.calls.size == 1
  tab.reload()
  expect tab.has_text(css(".caption"), "for Sir Fred,")
  tab.type("Your bird's name", " ")
  expect tab.has_text(css(".caption"), "for Biscuit,")
}

test "coming back to a tab that was left in mid-dance is a new visit" {
  tab = arrive()
  drum(tab, 6)
  expect tab.is_visible("Visit 1")
  tab.hide()
  wait(31m)
  tab.show()
  wait(3s)
  expect tab.is_visible("Visit 2") and tab.count(css(".toast")) == 1
}
