// A page test can't hear, so test/sound.mjs checks what is played.
import test_tabs
import ./helpers { fly, moves, open_page, reload }

with test_tabs

test "the sound can be turned off, and stays off" {
  tab = open_page("/?tent=1")
  tab.click("Turn sound off")
  reload(tab)
  fly(tab, "E1")
  expect tab.is_visible("Turn sound on") and moves(tab) == "1"
}
