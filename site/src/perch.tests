import test_tabs { css, wait }
import ./rules/samples { fanned_bows, stomps, twirl_and_hop }
import ./visitor { FakeSpeaker, applaud_a_move, arrive, arrive_knowing, billed, drum, forget }

with test_tabs, Speaker = FakeSpeaker {}

test "the bird's head goes down on the beat, and up between beats" {
  tab = arrive()
  tab.set_frame_rate(50)
  drum(tab, 5, gap: 600ms)
  var heights = List<F64>()
  for _ in 0..3 {
    place = tab.attribute(css(".performer .head"), "transform") else panic("it has a head")
    heights.push(place.split(' ').list()[1].replace(")", "").to_float() else panic("{place}"))
    wait(300ms)
  }

  expect heights[0] - heights[1] > 20.0 and heights[2] - heights[1] > 20.0
}

test "an experiment is announced, and applause delights the bird" {
  tab = arrive()
  drum(tab, 5)
  drum(tab, 1, gap: 200ms)
  expect tab.is_visible("Keeping time") and tab.count(css(".billing .lit")) == 3
  wait(300ms)
  drum(tab, 3)
  expect tab.is_visible("Trying something new") and tab.count(css(".deserved")) == 1
  tab.press("space")
  expect tab.texts(css(".bubble")) == ["Pretty bird!"] and tab.count(css(".deserved")) == 0
}

test "applause for nothing saves nothing" {
  tab = arrive()
  tab.click("Applaud")
  expect tab.texts(css(".bubble")) == ["What did I do?"]
  expect tab.stored(:local, "cockatoo") is none
}

test "Space applauds without pressing the button that has the focus" {
  tab = arrive()
  tab.press_in("Boom", "space")
  expect Speaker.play.calls.map(call => call.args.note.voice) == [:applause]
}

test "the caption and the billing both change once a move has been applauded" {
  tab = arrive()
  drum(tab, 9)
  name = billed(tab)
  expect tab.is_visible("Like the {name}? Applaud to keep it.")
  tab.press("space")
  expect tab.is_visible("Biscuit will remember that you liked the {name}.")
  expect tab.texts(css(".billing small")) == ["Practicing"]
}

test "late applause keeps the move that has just ended" {
  tab = arrive()
  drum(tab, 9)
  name = billed(tab)
  while not tab.is_visible("Keeping time") { drum(tab, 1) }
  tab.press("space")
  expect tab.texts(css("#practicing h3")) == [name]
}

test "to drums, even a bird with a repertoire spends more time on experiments" {
  set_time_limit(2m)
  tab = arrive_knowing([stomps, fanned_bows, twirl_and_hop])
  tab.set_frame_rate(4)
  var labels = List<Text>()
  for _ in 0..120 {
    drum(tab, 1)
    labels.append(tab.texts(css(".billing small")))
  }

  expect labels.count(label => label == "Trying something new")
    > labels.count(label => label == "From the repertoire")
}

test "one thumb can applaud while the other is on a drum" {
  set_time_limit(2m)
  tab = arrive()
  drum(tab, 9)
  tab.finger_down("Boom", 20.0, 20.0)
  tab.finger_down("Applaud", 20.0, 20.0, finger: 2)
  tab.finger_up(finger: 2)
  tab.finger_up()
  expect tab.count(css("#practicing li")) == 1
}

test "the caption doesn't promise to remember a move that was just forgotten" {
  tab = arrive()
  name = applaud_a_move(tab)
  promise = "Biscuit will remember that you liked the {name}."
  expect tab.is_visible(promise)
  forget(tab, name)
  expect not tab.is_visible(promise)
}
