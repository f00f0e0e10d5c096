// What the page does with saved text that it can't read.
import test_tabs { BrowserTab, wait }
import ./player { Player }
import ./rules/samples { light }

with test_tabs

const notice = "Your saved work couldn't be read, so the page has started afresh."
const cut_short = `{"works":`

test "a save that can't be read is told of, and kept, until a reload finds a readable one" {
  player = Player()
  player.tab.store(:unsent, "progress", cut_short, is_heard: false)
  player.tab.reload()
  expect player.tab.is_visible(notice) and player.tab.is_visible("Start the first mask")
  player.tab.click("Pebble")
  wait(1m)
  player.tap([light(3, 4)])
  expect player.tab.is_visible(notice)
  player.tab.reload()
  expect player.progress() == "1 of 25 diamonds" and not player.tab.is_visible(notice)
  expect player.tab.stored(:unsent, "progress.unread") == cut_short
}
