# Reviews

## 2027-01-08, at 09e6cf6

I drove the built page in Chromium by keys, mouse and emulated touch, with its frame clock sped up. All of the figures below are in sea 1. "By the clock" means ringing from 16:00 to 02:00.

These showed nothing wrong:

- Whole months through the page, among them the race ticket's case 1, and a month of one-tick pulses whose table adds up.
- About 230 random steps in two tabs (play, go back, return, start over, reload, accept and decline), compared with a plain model of README.md's rules for what's saved and when the page asks.
- Reloading, leaving and closing in mid-night. Saves that were cut short or out of range, and ten odd addresses.
- The focus after the menus, a second finger on them, and screens of 320 by 568 either way up. On night 26, with an earlier try, it still draws 60 frames a second.

### Bugs, worst first

**1. "Replace it" wipes a newer save than the one that it asked about.**

- Input: With a month saved on night 4, open `?sea=42` and choose "Begin a new month". It asks "Replace the saved month? It has reached night 4 in sea 1, and will be lost." Leave that open. In a second tab, carry on to night 7, pause, and close the tab. Choose "Replace it" in the first.
- Right answer: Night 7's save stays until the player has been asked about it. They agreed to lose night 4's, and the tickets say that the page asks "if another tab has saved something that this one doesn't have". The tabs never play at the same moment, so "the last to save wins" doesn't cover this.
- What happened: The question still said night 4, and the save became sea 42 at tick 0, with no other question. A paused tab's "Carry on" does the same. With its question about night 4 open, the second tab finished the month with 331,212,191. "Replace it" and a pause then left tick 730 in place of that chart.

**2. After one failure to store the record, a later record can be lost with no warning, though there's room again.**

- Input: Start with no record, and fill the browser's storage. Finish a month by the clock, but silent on nights 14 and 15. 214,856,302 come home, and the page rightly says that it couldn't save. Free the storage. In a second tab, choose "See your last chart", and close it. In the first, dismiss the notice, choose "Play this sea again", and ring by the clock all month. Then choose "Try a new sea", and reload.
- Right answer: "Most you've brought home" is 343,055,264, as it is if the second tab is never opened. If that can't be stored, the page says so.
- What happened: The chart showed 343,055,264 as the record, with no notice, but the stored record stayed at 214,856,302. After the new sea and the reload, the better one was gone for good. The first tab also shows a wrong record: when the second had stored 343,055,264, the first finished with 305,566,838 and called that "Most you've brought home".

**3. Escape can get stuck on "Replace the saved month?".** This one loses nothing.

- Input: Pause a tab, and play on in a second. In the first, click "Carry on", and press Escape to decline. Press Escape again, which asks again, and then a third time.
- Right answer: The third Escape declines and leaves the pause menu, as the first did.
- What happened: The question came straight back, at that press and at each one after it. "Cancel" still works.

### For the owner to decide

Each of these follows README.md, and I saw each happen.

- **A second tab gives a retry that isn't counted.** Pause at noon on night 14, try that night in a second tab, and then choose "Carry on" and "Replace it" in the first. The month ends with no retries, and sets "Most you've brought home". Is that acceptable, given that "a retry never helps" to set it?
- **Looking at the earlier try puts a race one click from being lost.** On night 26 and 37,488,426 ahead, I returned to the earlier try's chart. There "Play this sea again" dropped the race without asking, since the finished try got further, and "Try a new sea" dropped both. Should they ask when the other try is unfinished? "Start over" does.
- **A retried month can show a chart with no word of retries.** Finish "with 1 retry", choose "Play this sea again", pause and return. The chart says only "343,055,264 came home", above a "Most you've brought home" of 305,566,838. This belongs with README.md's open question.

### What's called proved

README.md said that it's proved that a save "can be replaced only if" the month holds it or the player agrees. The claims say only that a check passed before play began, and none covers the writing of the save. In a copy, I made "Carry on" write over the save before it checked, and asked again about a save that had been given up. All 175 claims were still proved. README.md now says which part is proved.
