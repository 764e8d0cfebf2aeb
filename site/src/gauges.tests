import test_tabs { css, wait }
import ./helpers { figure, open_game, open_title, text_of }

with test_tabs

test "half a day in the deep costs a sixth of a belly, and no lives" {
  tab = open_game()
  expect tab.texts(css(".gauges dd")) == ["1,000,000,000", "12:00 · New moon", "50%", "0", "0"]
  wait(6s)
  expect tab.texts(css(".gauges dd")) == ["1,000,000,000", "00:00 · New moon", "33%", "0", "0"]
  expect text_of(tab, "#night") == "Night 1 of 28"
}

test "a swarm that's left below starves on the second day" {
  tab = open_game()
  wait(13s)
  expect text_of(tab, "#night") == "Night 2 of 28"
  expect text_of(tab, "#time") == "14:00 · Waxing crescent"
  expect text_of(tab, "#advice").contains("starving")
  expect figure(tab, "#hunted") == 0 and figure(tab, "#starved") > 0
  expect figure(tab, "#alive") + figure(tab, "#starved") == 1_000_000_000
}

test "a swarm that's held up past dawn is hunted" {
  tab = open_game()
  tab.key_down("space")
  wait(11s)
  expect text_of(tab, "#advice").contains("Hunters")
  expect figure(tab, "#hunted") > 100_000_000 and figure(tab, "#starved") == 0
  expect figure(tab, "#alive") + figure(tab, "#hunted") == 1_000_000_000
}

test "a starving swarm is told urgently when to hold, until the bell is held" {
  tab = open_title(saved: `{"seed":1,"spells":[300],"is_over":false}`)
  tab.click("Carry on from night 2")
  urgent = "#advice.urgent"
  expect text_of(tab, urgent) == "They’re starving, and there’s dark water ahead. Hold now."
  tab.key_down("space")
  expect text_of(tab, urgent) == "They’re starving. Steer them into the green."
}
