import test_tabs { css }
import ../music/speaker { Speaker }
import ../visitor { FakeSpeaker, applaud_a_move, arrive, drum, forget }

with test_tabs, Speaker = FakeSpeaker {}

type Deed = drum | applaud | forget

test "what the caption says of a move is true" {
  set_time_limit(2m)
  deeds = [each(Deed.all), each(Deed.all), each(Deed.all)]
  tab = arrive()
  tab.set_frame_rate(2)
  _ = applaud_a_move(tab)
  for deed in deeds {
    match deed {
      :drum => drum(tab, 5)
      :applaud => tab.click("Applaud")
      :forget => if tab.texts(css(".trick h3")).first() is some(name) { forget(tab, name) }
    }

    caption = tab.texts(css(".caption"))[0]
    is_kept = tab.texts(css(".trick h3")).any(name => caption.contains(name))
    if caption.contains("will remember") { expect is_kept }
    if caption.contains("Applaud to keep it") {
      expect not is_kept and tab.count(css(".deserved")) == 1
    }
  }
}
