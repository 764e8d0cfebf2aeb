// A save that this tab is free to replace. Its field is private, so that `remember` is the only way
// to give a save up, and a claim in app.stet can say when that may happen.
import ./recording { Recording }

pub type GivenUp { save: Recording? }

pub fn GivenUp.nothing() -> GivenUp {
  claim every save: Recording { not result.has(save) }

  GivenUp { save: none }
}

pub fn GivenUp.remember(edit self, save: Recording) {
  claim every other: Recording { @has(other) == (other == save) }

  @save = save
}

pub fn GivenUp.has(self, save: Recording) -> Bool { @save == save }
