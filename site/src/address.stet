// The sea that the page's address names.
import browser
import router
import ./game
import ./month { Seed }

// Once a month is on the screen, the address never names another sea.
tested claim game.phase == :title
  or router.query("sea") is none
  or router.query("sea") == "{game.current.seed}"

// An address such as ?sea=42 chooses the weather.
pub fn first_seed() -> Seed {
  asked = router.query("sea")?.to_int() else return game.random_seed()
  Seed.of(asked) else game.random_seed()
}

// An address that has a sea follows the month on the screen, so that it can be shared.
task name_the_sea {
  run while game.phase != :title and router.query("sea") is not none
  restart on game.current.seed, router.url

  address = URL(window.location.href)
  address.search_params.set("sea", "{game.current.seed}")

  // A browser leaves a fragment's backslashes as they are, but a link can't have any.
  link = safe_href(address.search + address.hash.replace(`\`, "%5C"))
  router.replace(link else panic("an encoded query and fragment make a safe link"))
}
