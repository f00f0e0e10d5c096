import test_tabs { css, open_tab, wait }
import ./player { Player }
import ./rules/samples { dark }

with test_tabs

const link = "/?mask=skull&grade=deep&no=12"
const complaint = "That link doesn't name a puzzle."

test "a link opens its puzzle with the opener's work, until the player moves on" {
  set_time_limit(120s)
  player = Player { tab: open_tab(link), mask: :skull }
  wait(200ms)
  expect player.title() == "Deep Skull no. 12" and player.progress() == "0 of 81 diamonds"
  expect not player.tab.is_visible(complaint)
  player.tap([dark(4, 1)])
  player.tab.click("Copy link")
  copied = player.tab.copied() else panic("nothing was copied")
  expect copied.starts_with("http") and copied.ends_with(link)
  player.tab.click("New puzzle for this mask")
  player.tab.reload()
  expect player.title() == "Deep Skull no. 13" and player.tab.address() == "/"
  player.tab.visit(link)
  expect player.title() == "Deep Skull no. 12" and player.progress() == "1 of 81 diamonds"
  player.tab.visit("/?mask=fox&grade=deep&no=12")
  expect player.tab.is_visible(complaint)
  expect player.title() == "Deep Skull no. 12" and player.progress() == "1 of 81 diamonds"
  player.tab.reload()
  expect not player.tab.is_visible(complaint)
}

test "Copy link gives the puzzle that's open, and not the link that was followed" {
  tab = open_tab("/?mask=cat&grade=gentle&no=3&from=mail#top")
  tab.click("Pebble")
  tab.click("Copy link")
  expect (tab.copied() else "").ends_with("/?mask=pebble&grade=classic&no=1")
  tab.reload()
  expect tab.is_visible("Pebble no. 1")
  tab.click("Cat")
  expect tab.is_visible("Gentle Cat no. 3")
}

test "a link with a part missing or wrong is told of, and the page opens as usual" {
  set_time_limit(120s)
  tab = open_tab(
    each(
      "/?grade=deep&no=12",
      "/?mask=skull&no=12",
      "/?mask=skull&grade=deep",
      "/?mask=",
      "/?mask=skull&grade=hard&no=12",
      "/?mask=skull&grade=deep&no=0",
      "/?mask=skull&grade=deep&no=1000000",
      "/?mask=skull&grade=deep&no=2.5",
    )
  )

  expect tab.is_visible(complaint) and tab.is_visible("Start the first mask")
}

test "an address with none of the parts isn't a link" {
  expect open_tab("/?from=mail").count(css(".toast")) == 0
}

test "a number that's typed with spaces and zeros is linked to plainly" {
  player = Player()
  player.look_up("Gentle", " 007 ")
  expect player.title() == "Gentle Pebble no. 7"
  player.tab.click("Copy link")
  expect player.tab.copied()?.ends_with("?mask=pebble&grade=gentle&no=7") == true
  expect player.notices() == ["The link is copied."]
}

test "a bad link is told of after a save that can't be read, and both notices stay" {
  player = Player { tab: open_tab("/") }
  player.tab.store(:unsent, "progress", "[1]", is_heard: false)
  player.tab.visit("/?mask=fox")
  expect player.notices()
    == [complaint, "Your saved work couldn't be read, so the page has started afresh."]
}
