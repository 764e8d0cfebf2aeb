import random
import test_tabs { BrowserTab, css, wait }
import ./helpers { go_back, open_game, open_title, saved_month, text_of }

with test_tabs

test "a paused month carries on after a reload, just as it was" {
  tab = open_game()
  tab.key_down("space")
  wait(4s)
  tab.key_up("space")
  before = tab.texts(css(".gauges dd"))
  tab.click("Pause")
  tab.reload()
  tab.click("Carry on from night 1")
  expect tab.texts(css(".gauges dd")) == before
}

test "the month is saved each noon" {
  tab = open_title(saved: `{"seed":1,"spells":[235],"is_over":false}`)
  tab.click("Carry on from night 1")
  wait(500ms)
  expect tab.stored(:local, "month") == `{"seed":1,"spells":[240],"is_over":false}`
}

test "a save that makes no sense is ignored" {
  tab = open_title(
    saved: each(
      "junk",
      `{"seed":0,"spells":[5],"is_over":false}`,
      `{"seed":1,"spells":[-5],"is_over":false}`,
    )
  )
  tab.click("Begin the month")
  expect text_of(tab, "#alive") == "1,000,000,000"
}

fn with_retries(count: Int) -> Text {
  `{"seed":1,"spells":[40],"is_over":false,"retries":{"count":COUNT,"earlier_spells":[500],"landings":[0]}}`.replace(
    "COUNT",
    "{count}",
  )
}

test "a save with an impossible count of retries is ignored" {
  tab = open_title(saved: with_retries(each(9223372036854775807, 1_000_000_001, -1)))
  expect tab.texts(css(".title .row > button")) == ["Begin the month"]
  tab.click("Begin the month")
  expect saved_month(tab).retries is none
}

test "a save with a thousand retries carries on, and counts one more" {
  tab = open_title(saved: with_retries(1000))
  for button in ["Carry on from night 1", "Pause"] { tab.click(button) }
  go_back(tab, 1)
  expect saved_month(tab).retries?.count == 1001
}

test "the last retry that can be counted is saved, and no more is offered" {
  set_time_limit(120s)
  tab = open_title(saved: with_retries(999_999_999))
  for button in ["Carry on from night 1", "Pause"] { tab.click(button) }
  go_back(tab, 1)
  tab.reload()
  tab.click("Carry on from night 1")
  wait(250ms)
  tab.click("Pause")
  expect saved_month(tab).retries?.count == 1_000_000_000 and tab.is_disabled("Try a night again")
}

test "the address chooses the sea, unless it names none that exists" {
  tab = open_title()
  tab.visit("/?sea=42")
  tab.click("Begin the month")
  expect tab.stored(:local, "month") == `{"seed":42,"spells":[0],"is_over":false}`
  tab.visit("/?sea=-3")
  tab.click("Begin a new month")
  expect text_of(tab, "#night") == "Night 1 of 28"
}

test "the address follows a new sea, and Back goes where it would have gone" {
  tab = open_title(saved: `{"seed":1,"spells":[6720],"is_over":true}`)
  tab.visit("/?before")
  tab.visit("/?sea=1")
  tab.click("See your last chart")
  wait(1s)
  tab.click("Try a new sea")
  expect saved_month(tab).seed != 1
  expect tab.address() == "/?sea={saved_month(tab).seed}"
  tab.back()
  expect tab.address() == "/?before"
}

test "a friend's address stays until the player carries on in another sea" {
  tab = open_title(saved: `{"seed":7,"spells":[400,100],"is_over":false}`, address: "/?sea=42")
  tab.click("Begin a new month")
  tab.click("Cancel")
  expect tab.address() == "/?sea=42"
  tab.click("Carry on from night 3")
  expect tab.address() == "/?sea=7"
}

test "an address with no sea gets none, and one with an invalid sea gets the one that was drawn" {
  has_sea = each(false, true)
  tab = open_title(address: if has_sea { "/?sea=-3" } else { "/" })
  tab.click("Begin the month")
  expect tab.address() == if has_sea { "/?sea={saved_month(tab).seed}" } else { "/" }
}

test "every way into a month puts its sea in the address, and the title doesn't" {
  set_time_limit(120s)
  unfinished = `{"seed":7,"spells":[5],"is_over":false}`
  scattered = `{"seed":7,"spells":[6720],"is_over":true}`
  ways: List<(Text, List<Text>)> = [
    (unfinished, ["Begin a new month", "Replace it"]),
    (unfinished, ["Carry on from night 1", "Pause", "Start over", "Go back"]),
    (scattered, ["See your last chart", "Try a new sea", "Pause", "Carry on"]),
    (scattered, ["See your last chart", "Play this sea again"]),
  ]

  (earlier, clicks) = ways[each(0..ways.size)]
  tab = open_title(saved: earlier, address: "/?sea=0")
  tab.set_frame_rate(1)
  for button in clicks {
    wait(1s)
    tab.click(button)
    is_title = tab.is_visible("Begin a new month")
    expect tab.address() == "/?sea={if is_title { 0 } else { saved_month(tab).seed }}"
  }
}

test "whatever sea the address had is replaced, and the rest of it stays" {
  set_time_limit(120s)
  (opened, shared) = each(
    ("/?sea", "/?sea=7"),
    ("/?sea=", "/?sea=7"),
    ("/?sea=north", "/?sea=7"),
    ("/?sea=7&sea=42", "/?sea=7"),
    ("/index.html?from=ann&sea=42&to=bo#top", "/index.html?from=ann&sea=7&to=bo#top"),
    (`/?sea=42#a\b`, "/?sea=7#a%5Cb"),
    ("/?season=42#sea=42", "/?season=42#sea=42"),
  )
  tab = open_title(saved: `{"seed":7,"spells":[5],"is_over":false}`, address: opened)
  tab.click("Carry on from night 1")
  expect tab.address() == shared
  expect tab.is_focused(css("#sea"))
}

test "a chart keeps the focus on its heading as the address changes" {
  tab = open_title(saved: `{"seed":7,"spells":[6720],"is_over":true}`)
  tab.click("See your last chart")
  expect tab.address() == "/?sea=7" and tab.is_focused(css("h1"))
}

test "going back past a fragment doesn't bring the old sea back to the address" {
  tab = open_title(saved: `{"seed":7,"spells":[5],"is_over":false}`, address: "/?sea=42")
  tab.visit("/?sea=42#top")
  tab.click("Carry on from night 1")
  tab.back()
  expect tab.is_visible("Pause") and tab.address() == "/?sea=7"
}

test "each tick gets the call that was held then" {
  tab = open_game()
  wait(1s)
  tab.key_down("space")
  wait(500ms)
  tab.key_up("space")
  wait(250ms)
  tab.click("Pause")
  expect tab.stored(:local, "month") == `{"seed":1,"spells":[20,10,5],"is_over":false}`
}

test "ten quick taps at the gentle pace are ten calls" {
  set_time_limit(120s)
  tab = open_title()
  tab.resize(390, 600)
  tab.set_frame_rate(20)
  tab.click("Gentle")
  tab.click("Begin the month")
  wait(100ms)
  for _ in 0..10 {
    tab.key_down("space")
    wait(30ms)
    tab.key_up("space")
    wait(470ms)
  }

  tab.click("Pause")
  expect saved_month(tab).spells == [1, 1, 5, 1, 5, 1, 5, 1, 5, 1, 5, 1, 5, 1, 5, 1, 5, 1, 5, 1, 5]
}

test "a tap between two ticks is one tick of call, and so are three" {
  tab = open_game()
  wait(1s)
  match each(0..3) {
    0 => tab.press("space")
    1 => for _ in 0..3 { tab.tap(css("#sea")) }
    else => tab.click(css("#sea"))
  }

  wait(1s)
  tab.click("Pause")
  expect saved_month(tab).spells == [20, 1, 19]
}

test "a held key's repeat isn't a new press, and nor is letting go" {
  tab = open_game()
  wait(1s)
  tab.key_down("space")
  wait(500ms)
  tab.key_repeat("space")
  tab.key_up("space")
  wait(250ms)
  tab.click("Pause")
  expect saved_month(tab).spells == [20, 10, 5]
}

test "a tap that no tick has taken is forgotten at a pause" {
  tab = open_game()
  wait(1s)
  tab.press("space")
  tab.click("Pause")
  tab.click("Carry on")
  wait(1s)
  tab.click("Pause")
  expect saved_month(tab).spells == [40]
}

test "the last tick hears a tap, and no press is left over for the next month" {
  tab = open_title(saved: `{"seed":1,"spells":[4122],"is_over":false}`)
  tab.click("Carry on from night 18")
  tab.press("space")
  wait(250ms)
  tab.press("up")
  wait(1s)
  expect saved_month(tab).spells == [4122, 1]
  tab.click("Play this sea again")
  wait(250ms)
  tab.click("Pause")
  expect saved_month(tab).spells == [5]
}

test "a key that's held through a pause rings again as it repeats, but makes no new press" {
  tab = open_game()
  tab.key_down("up")
  for is_let_go in [false, true] {
    tab.click("Pause")
    tab.click("Carry on")
    tab.key_repeat("up")
    if is_let_go { tab.key_up("up") }
    wait(250ms)
  }

  tab.click("Pause")
  expect saved_month(tab).spells == [0, 5, 5]
}

type Control = space | up | mouse | finger

fn move(tab: BrowserTab, control: Control, is_down: Bool) {
  match control {
    :space | :up => if is_down { tab.key_down(control.name) } else { tab.key_up(control.name) }
    :mouse if is_down => {
      tab.point_at(css("#sea"), 50.0, 200.0)
      tab.pointer_down()
    }
    :mouse => tab.pointer_up()
    :finger => if is_down { tab.finger_down(css("#sea"), 90.0, 200.0) } else { tab.finger_up() }
  }
}

test "each tick carries the call just when the bell is held, or was pressed since the last" {
  set_time_limit(120s)

  // At eight frames a second, a frame has from one to five ticks, with no rounding.
  (label, ticks_per_second) = each(("Gentle", 12), ("Steady", 20), ("Swift", 36))
  tab = open_title()
  tab.resize(390, 600)
  tab.set_frame_rate(8)
  tab.click(label)
  tab.click("Begin the month")

  var dice = random.new(ticks_per_second)
  var down = Set<Control>(), held = Set<Control>(), was_pressed = false
  var frames = 0, calls = List<Call>()
  for _ in 0..80 {
    control = Control.all[dice.below(Control.all.size)]
    match dice.below(20) {
      0..=7 => {
        wait(125ms)
        frames += 1
        while calls.size < frames * ticks_per_second / 8 {
          calls.push(if was_pressed or not held.is_empty() { :rise } else { :sink })
          was_pressed = false
        }
      }
      8..=10 if not down.has(control) => {
        // Half of the presses are taps.
        move(tab, control, true)
        was_pressed = true
        if dice.below(2) == 0 {
          move(tab, control, false)
        } else {
          down.add(control)
          held.add(control)
        }
      }
      11..=12 if down.has(:space) => {
        tab.key_repeat("space")
        held.add(:space)
      }
      13 => {
        tab.press("p")
        tab.press("escape")
        (held, was_pressed) = (Set<Control>(), false)
      }
      else => if down.has(control) {
        move(tab, control, false)
        down.swap_remove(control)
        held.swap_remove(control)
      }
    }
  }

  tab.press("p")
  expect saved_month(tab).replay().soundings[1..].map(sounding => sounding.call) == calls
}

test "a slow frame costs no more than half an hour" {
  tab = open_title()
  tab.set_frame_rate(1)
  tab.click("Begin the month")
  wait(4s)
  expect text_of(tab, "#time") == "14:00 · New moon"
}

test "the month behind the title never replaces the player's save" {
  earlier = `{"seed":7,"spells":[30,20],"is_over":false}`
  tab = open_title(saved: earlier)
  tab.click("Swift")

  // That takes it past a noon, and hiding the tab would pause and save a real month.
  wait(5s)
  tab.hide()
  tab.show()
  expect tab.stored(:local, "month") == earlier
  expect tab.is_visible("Carry on from night 1")
}

test "two tabs play their own months, and the last to save wins" {
  first = open_title(saved: `{"seed":7,"spells":[100],"is_over":false}`)
  second = open_title()
  first.click("Carry on from night 1")
  second.click("Begin a new month")
  second.click("Replace it")
  second.key_down("space")
  wait(1s)
  second.click("Pause")
  expect first.stored(:local, "month") == `{"seed":1,"spells":[0,20],"is_over":false}`
  first.click("Pause")
  expect second.stored(:local, "month") == `{"seed":7,"spells":[120],"is_over":false}`
}

test "the game goes on when there's no room to save it" {
  tab = open_title(saved: `{"seed":1,"spells":[235],"is_over":false}`)
  tab.set_storage_full(true)
  tab.click("Carry on from night 1")
  tab.key_down("space")
  wait(1250ms)
  expect tab.stored(:local, "month") == `{"seed":1,"spells":[235],"is_over":false}`
  expect text_of(tab, "#time") == "14:00 · Waxing crescent"

  // The save has fallen behind, but it's this same month, so there's nothing to ask.
  tab.click("Pause")
  tab.click("Carry on")
  expect tab.count(css("dialog")) == 0
}
