// The guard against dropping an unfinished try. app.stet claims that no new month goes around it.
import widgets/dialog
import ./logbook
import ./tries { Tries }

// Asks the player, if a new month would drop the unfinished try that they left for this chart.
pub fn may_drop(tries: Tries, hands_on: Bool) -> Bool {
  left = tries.try_at_risk(hands_on) else return true
  await dialog.confirm(
    "Give up your unfinished try?",
    detail: logbook.stopping_place(left),
    accept: "Give it up",
    is_destructive: true,
  )
}
