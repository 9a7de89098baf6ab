import test_tabs { css, open_tab, wait }
import ./reading_back { time }

with test_tabs

test "the arrow keys step the clock once, even when the slider has the focus" {
  tab = open_tab("/")
  tab.press("shift+right")
  tab.press("left")
  expect time(tab) == "06:29"
  tab.press_in("Time of day", "right")
  expect time(tab) == "06:30"
}

test "the keys move the trace along the board, and close it" {
  tab = open_tab("/")
  for key in ["j", "k", "j"] { tab.press(key) }
  expect tab.has_text(css(".trace h2"), "Library read")
  tab.press("escape")
  expect tab.count(css(".trace")) == 0
}

test "Shift with the left arrow goes back an hour, and ? opens the help" {
  tab = open_tab("/")
  for key in ["shift+left", "?"] { tab.press(key) }
  expect time(tab) == "04:30" and tab.count(css("dialog")) == 1
}

test "the trace can be moved to the last line, and no further" {
  tab = open_tab("/?trace=observatory")
  for _ in 0..each(1, 2) { tab.press("j") }
  expect tab.has_text(css(".trace h2"), "Fell View read")
}

test "holding P down pauses the replay, and doesn't start it again" {
  tab = open_tab("/")
  tab.click("Play")
  tab.key_down("p")
  tab.key_repeat("p")
  tab.key_up("p")
  expect tab.texts(css(".play")) == ["Play"]
}

test "a held key repeats a move, and does anything else just once" {
  set_time_limit(120s)
  command = commands[each(0..commands.size)]
  (held, pressed) = (open_tab("/?trace=infirmary"), open_tab("/?trace=infirmary"))
  chord = command.keys.split('+').list()
  for key in chord { held.key_down(key) }
  held.key_repeat(chord[chord.size - 1])
  pressed.press(command.keys)
  if command.id is :step(_) | :move_trace(_) { pressed.press(command.keys) }
  state = css(".play, .clock, .trace h2, dialog h2")
  expect held.texts(state) == pressed.texts(state)
}

test "Escape closes a trace and then the complaint behind it, but not both while it's held" {
  tab = open_tab("/")
  tab.click("Take a complaint")
  tab.press("j")
  tab.key_down("escape")
  tab.key_repeat("escape")
  tab.key_up("escape")
  expect tab.count(css(".trace")) == 0 and tab.count(css(".complaint")) == 1
  tab.press_in("Cold since", "escape")
  expect tab.count(css(".complaint")) == 0
}

test "a complaint's fields keep their keys from the replay" {
  tab = open_tab("/")
  tab.click("Take a complaint")
  field = each("Cold since", "Building")
  for key in ["left", "shift+right", "up", "down", "p", "j", "?"] { tab.press_in(field, key) }
  wait(1s)
  expect tab.texts(css(".play, .clock, aside h2, dialog h2")) == ["Play", "05:30", "Complaint"]
}

test "the speed menu keeps P from the replay" {
  tab = open_tab("/?at=10:00")
  tab.press_in("Speed", "p")
  wait(1s)
  expect tab.texts(css(".play, .clock")) == ["Play", "10:00"]
}
