// When the month is saved, and which saves open. replace.tests has the question about replacing
// one.
import test_tabs { css, wait }
import ./helpers { go_back, open_game, open_title, saved_month, start_over, text_of }

with test_tabs

test "a paused month carries on after a reload, just as it was" {
  set_time_limit(120s)
  tab = open_game()
  tab.key_down("space")
  wait(4s)
  tab.key_up("space")
  before = tab.texts(css(".gauges dd"))
  tab.click("Pause")
  tab.reload()
  tab.click("Carry on from night 1")
  expect tab.texts(css(".gauges dd")) == before
}

test "the month is saved each noon" {
  tab = open_title(saved: `{"seed":1,"spells":[235],"is_over":false}`)
  tab.click("Carry on from night 1")
  wait(500ms)
  expect tab.stored(:local, "month") == `{"seed":1,"spells":[240],"is_over":false}`
}

test "the month behind the title never replaces the player's save" {
  set_time_limit(120s)
  earlier = `{"seed":7,"spells":[30,20],"is_over":false}`
  tab = open_title(saved: earlier)
  tab.click("Swift")

  // That takes it past a noon, and hiding the tab would pause and save a real month.
  wait(5s)
  tab.hide()
  tab.show()
  expect tab.stored(:local, "month") == earlier
  expect tab.is_visible("Carry on from night 1")
}

test "two tabs play their own months, and the last to save wins" {
  set_time_limit(120s)
  first = open_title(saved: `{"seed":7,"spells":[100],"is_over":false}`)
  second = open_title()
  first.click("Carry on from night 1")
  second.click("Begin a new month")
  second.click("Replace it")
  second.key_down("space")
  wait(1s)
  second.click("Pause")
  expect first.stored(:local, "month") == `{"seed":1,"spells":[0,20],"is_over":false}`
  first.click("Pause")
  expect second.stored(:local, "month") == `{"seed":7,"spells":[120],"is_over":false}`
}

test "the game goes on when there's no room to save it" {
  tab = open_title(saved: `{"seed":1,"spells":[235],"is_over":false}`)
  tab.set_storage_full(true)
  tab.click("Carry on from night 1")
  tab.key_down("space")
  wait(1250ms)
  expect tab.stored(:local, "month") == `{"seed":1,"spells":[235],"is_over":false}`
  expect text_of(tab, "#time") == "14:00 · Waxing crescent"

  // The save has fallen behind, but it's this same month, so there's nothing to ask.
  tab.click("Pause")
  tab.click("Carry on")
  expect tab.count(css("dialog")) == 0
}

test "a save that makes no sense is ignored" {
  tab = open_title(
    saved: each(
      "junk",
      `{"seed":0,"spells":[5],"is_over":false}`,
      `{"seed":1,"spells":[-5],"is_over":false}`,
    )
  )
  tab.click("Begin the month")
  expect text_of(tab, "#alive") == "1,000,000,000"
}

fn with_retries(count: Int) -> Text {
  `{"seed":1,"spells":[40],"is_over":false,"retries":{"count":COUNT,"earlier_spells":[500],"landings":[0]}}`.replace(
    "COUNT",
    "{count}",
  )
}

test "a save with an impossible count of retries is ignored" {
  tab = open_title(saved: with_retries(each(9223372036854775807, 1_000_000_001, -1)))
  expect tab.texts(css(".title .row > button")) == ["Begin the month"]
  tab.click("Begin the month")
  expect saved_month(tab).earlier is none
}

test "a save with a thousand retries carries on, and counts one more" {
  tab = open_title(saved: with_retries(1000))
  for button in ["Carry on from night 1", "Pause"] { tab.click(button) }
  go_back(tab, 1)
  expect saved_month(tab).earlier?.retries == 1001
}

test "the last retry that can be counted is saved, and no more is offered" {
  set_time_limit(120s)
  tab = open_title(saved: with_retries(999_999_999))
  for button in ["Carry on from night 1", "Pause"] { tab.click(button) }
  go_back(tab, 1)
  tab.reload()
  tab.click("Carry on from night 1")
  wait(250ms)
  tab.click("Pause")
  expect saved_month(tab).earlier?.retries == 1_000_000_000 and tab.is_disabled("Try a night again")
}

test "at the limit a return still works, and starting over allows retries again" {
  set_time_limit(120s)
  tab = open_title(saved: with_retries(1_000_000_000))
  for button in ["Carry on from night 1", "Pause"] { tab.click(button) }
  expect tab.is_disabled("Try a night again")
  tab.click("Return to the earlier try")
  expect tab.is_visible("Paused") and saved_month(tab).earlier?.retries == 1_000_000_000
  expect text_of(tab, "#night") == "Night 3 of 28" and text_of(tab, "#time").starts_with("14:00")

  start_over(tab)
  wait(250ms)
  tab.click("Pause")
  expect saved_month(tab).spells == [5] and saved_month(tab).earlier?.retries == 0
  expect tab.is_enabled("Try a night again")
}

test "the save's text follows a retried try through returning, starting over and going back" {
  set_time_limit(120s)
  tab = open_title(
    saved: `{"seed":1,"spells":[0],"is_over":false,"retries":{"count":0,"earlier_spells":[0,200],"landings":[0,0],"retried_before":"earlier"}}`
  )
  for button in ["Carry on from night 1", "Pause", "Return to the earlier try"] {
    tab.click(button)
  }

  expect tab.stored(:local, "month")
    == `{"seed":1,"spells":[0,200],"is_over":false,"retries":{"count":0,"earlier_spells":[0],"landings":[0,0,200],"retried_before":"current"}}`

  start_over(tab)
  expect tab.stored(:local, "month")
    == `{"seed":1,"spells":[0],"is_over":false,"retries":{"count":0,"earlier_spells":[0,200],"landings":[0,0,200,0],"retried_before":"earlier"}}`

  for button in ["Pause", "Return to the earlier try"] { tab.click(button) }
  go_back(tab, 1)
  expect tab.stored(:local, "month")
    == `{"seed":1,"spells":[0],"is_over":false,"retries":{"count":1,"earlier_spells":[0,200],"landings":[0,0,200,0,200,0]}}`
}
