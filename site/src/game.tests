import test_tabs { css, wait }
import ./helpers { open_game, open_title, text_of }

with test_tabs

test "a paused month carries on after a reload, just as it was" {
  tab = open_game()
  tab.key_down("space")
  wait(4s)
  tab.key_up("space")
  before = tab.texts(css(".gauges dd"))
  tab.click("Pause")
  tab.reload()
  tab.click("Carry on from night 1")
  expect tab.texts(css(".gauges dd")) == before
}

test "the month is saved each noon" {
  tab = open_title(saved: `{"seed":1,"spells":[235],"is_over":false}`)
  tab.click("Carry on from night 1")
  wait(500ms)
  expect tab.stored(:local, "month") == `{"seed":1,"spells":[240],"is_over":false}`
}

test "a save that makes no sense is ignored" {
  tab = open_title(saved: each("junk", `{"seed":1,"spells":[-5],"is_over":false}`))
  tab.click("Begin the month")
  expect text_of(tab, "#alive") == "1,000,000,000"
}

test "the address chooses the sea, unless it names none that exists" {
  tab = open_title()
  tab.visit("/?sea=42")
  tab.click("Begin the month")
  expect tab.stored(:local, "month") == `{"seed":42,"spells":[0],"is_over":false}`
  tab.visit("/?sea=-3")
  tab.click("Begin a new month")
  expect text_of(tab, "#night") == "Night 1 of 28"
}
