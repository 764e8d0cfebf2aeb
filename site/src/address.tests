import test_tabs { css, wait }
import ./helpers { by_the_clock, come_home, open_title, saved_month, text_of }

with test_tabs

test "the address chooses the sea, unless it names none that exists" {
  tab = open_title()
  tab.visit("/?sea=42")
  tab.click("Begin the month")
  expect tab.stored(:local, "month") == `{"seed":42,"spells":[0],"is_over":false}`
  tab.visit("/?sea=-3")
  tab.click("Begin a new month")
  expect text_of(tab, "#night") == "Night 1 of 28"
}

test "the last sea is 9999, and an address past it gets one that exists" {
  set_time_limit(120s)
  tab = open_title(address: "/?sea=9999")
  tab.click("Begin the month")
  expect saved_month(tab).seed == 9999 and tab.address() == "/?sea=9999"
  come_home(tab, by_the_clock)
  expect text_of(tab, "h1") == "308,050,205 came home"
  expect tab.texts(css(".summary dd"))[..2] == ["545,114,937", "146,834,858"]

  tab.store(:local, "month", none)
  tab.visit("/?sea=10000")
  tab.click("Begin the month")
  seed: Int = saved_month(tab).seed
  expect 1 <= seed <= 9999 and tab.address() == "/?sea={seed}"
}

test "the address follows a new sea, and Back goes where it would have gone" {
  tab = open_title(saved: `{"seed":1,"spells":[6720],"is_over":true}`)
  tab.visit("/?before")
  tab.visit("/?sea=1")
  tab.click("See your last chart")
  wait(1s)
  tab.click("Try a new sea")
  expect saved_month(tab).seed != 1
  expect tab.address() == "/?sea={saved_month(tab).seed}"
  tab.back()
  expect tab.address() == "/?before"
}

test "a friend's address stays until the player carries on in another sea" {
  tab = open_title(saved: `{"seed":7,"spells":[400,100],"is_over":false}`, address: "/?sea=42")
  tab.click("Begin a new month")
  tab.click("Cancel")
  expect tab.address() == "/?sea=42"
  tab.click("Carry on from night 3")
  expect tab.address() == "/?sea=7"
}

test "an address with no sea gets none, and one with an invalid sea gets the one that was drawn" {
  has_sea = each(false, true)
  tab = open_title(address: if has_sea { "/?sea=-3" } else { "/" })
  tab.click("Begin the month")
  expect tab.address() == if has_sea { "/?sea={saved_month(tab).seed}" } else { "/" }
}

test "every way into a month puts its sea in the address, and the title doesn't" {
  set_time_limit(120s)
  unfinished = `{"seed":7,"spells":[5],"is_over":false}`
  scattered = `{"seed":7,"spells":[6720],"is_over":true}`
  ways: List<(Text, List<Text>)> = [
    (unfinished, ["Begin a new month", "Replace it"]),
    (unfinished, ["Carry on from night 1", "Pause", "Start over", "Go back"]),
    (scattered, ["See your last chart", "Try a new sea", "Pause", "Carry on"]),
    (scattered, ["See your last chart", "Play this sea again"]),
  ]

  (earlier, clicks) = ways[each(0..ways.size)]
  tab = open_title(saved: earlier, address: "/?sea=0")
  tab.set_frame_rate(1)
  for button in clicks {
    wait(1s)
    tab.click(button)
    is_title = tab.is_visible("Begin a new month")
    expect tab.address() == "/?sea={if is_title { 0 } else { saved_month(tab).seed }}"
  }
}

test "whatever sea the address had is replaced, and the rest of it stays" {
  set_time_limit(120s)
  (opened, shared) = each(
    ("/?sea", "/?sea=7"),
    ("/?sea=", "/?sea=7"),
    ("/?sea=north", "/?sea=7"),
    ("/?sea=7&sea=42", "/?sea=7"),
    ("/index.html?from=ann&sea=42&to=bo#top", "/index.html?from=ann&sea=7&to=bo#top"),
    (`/?sea=42#a\b`, "/?sea=7#a%5Cb"),
    ("/?season=42#sea=42", "/?season=42#sea=42"),
  )
  tab = open_title(saved: `{"seed":7,"spells":[5],"is_over":false}`, address: opened)
  tab.click("Carry on from night 1")
  expect tab.address() == shared
  expect tab.is_focused(css("#sea"))
}

test "a chart keeps the focus on its heading as the address changes" {
  tab = open_title(saved: `{"seed":7,"spells":[6720],"is_over":true}`)
  tab.click("See your last chart")
  expect tab.address() == "/?sea=7" and tab.is_focused(css("h1"))
}

test "going back past a fragment doesn't bring the old sea back to the address" {
  tab = open_title(saved: `{"seed":7,"spells":[5],"is_over":false}`, address: "/?sea=42")
  tab.visit("/?sea=42#top")
  tab.click("Carry on from night 1")
  tab.back()
  expect tab.is_visible("Pause") and tab.address() == "/?sea=7"
}
