import test_tabs { wait }
import ./music/speaker { Speaker }
import ./visitor { FakeSpeaker, arrive }

with test_tabs, Speaker = FakeSpeaker {}

test "every letter of any alphabet is one tap, with or without Shift" {
  alphabet = each(
    "abcdefghijklmnopqrstuvwxyz",
    "àçéñößåø",
    "абвгдеёжзийклмнопрстуфхцчшщъыьэюя",
    "αβγδεζηθικλμνξοπρστυφχψω",
    "אבגדהוזחטי",
    "ابتثجحخدذر",
  )
  held = each("", "shift+")
  tab = arrive()
  var taps = 0
  for letter in alphabet.chars {
    tab.press("{held}{letter}")
    taps += 1
    expect Speaker.play.calls.count(call => call.args.note.voice.weight > 0) == taps
  }
}

test "other keys, the browser's shortcuts and a name that's being typed don't drum" {
  tab = arrive()
  for key in ["1", ".", "€", "shift", "escape", "left", "f2", "ctrl+f", "alt+d", "ctrl+ж"] {
    tab.press(key)
  }

  tab.type("Your bird's name", "Кеша")
  expect tab.value("Your bird's name") == "Кеша" and Speaker.play.calls.is_empty()
}
