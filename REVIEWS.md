# Reviews

Bugs 1, 2 and 4 have been fixed, and the owner has answered every question below, so README.md has those rules. Bugs 3, 5, 6 and 7 are still open.

## 2027-01-08, at 09e6cf6

I drove the built page in Chromium by keys, mouse and emulated touch, with its frame clock sped up. All of the figures below are in sea 1. "By the clock" means ringing from 16:00 to 02:00.

These showed nothing wrong:

- Whole months through the page, among them the race ticket's case 1, and a month of one-tick pulses whose table adds up.
- About 230 random steps in two tabs (play, go back, return, start over, reload, accept and decline), compared with a plain model of README.md's rules for what's saved and when the page asks.
- Reloading, leaving and closing in mid-night. Saves that were cut short or out of range, and ten odd addresses.
- The focus after the menus, a second finger on them, and screens of 320 by 568 either way up. On night 26, with an earlier try, it still draws 60 frames a second.

### Bugs, worst first

**1. "Replace it" wipes a newer save than the one that it asked about.**

- Input: With a month saved on night 4, open `?sea=42` and choose "Begin a new month". It asks "Replace the saved month? It has reached night 4 in sea 1, and will be lost." Leave that open. In a second tab, carry on to night 7, pause, and close the tab. Choose "Replace it" in the first.
- Right answer: Night 7's save stays until the player has been asked about it. They agreed to lose night 4's, and the tickets say that the page asks "if another tab has saved something that this one doesn't have". The tabs never play at the same moment, so "the last to save wins" doesn't cover this.
- What happened: The question still said night 4, and the save became sea 42 at tick 0, with no other question. A paused tab's "Carry on" does the same. With its question about night 4 open, the second tab finished the month with 331,212,191. "Replace it" and a pause then left tick 730 in place of that chart.

**2. After one failure to store the record, a later record can be lost with no warning, though there's room again.**

- Input: Start with no record, and fill the browser's storage. Finish a month by the clock, but silent on nights 14 and 15. 214,856,302 come home, and the page rightly says that it couldn't save. Free the storage. In a second tab, choose "See your last chart", and close it. In the first, dismiss the notice, choose "Play this sea again", and ring by the clock all month. Then choose "Try a new sea", and reload.
- Right answer: "Most you've brought home" is 343,055,264, as it is if the second tab is never opened. If that can't be stored, the page says so.
- What happened: The chart showed 343,055,264 as the record, with no notice, but the stored record stayed at 214,856,302. After the new sea and the reload, the better one was gone for good. The first tab also shows a wrong record: when the second had stored 343,055,264, the first finished with 305,566,838 and called that "Most you've brought home".

**3. Escape can get stuck on "Replace the saved month?".** This one loses nothing.

- Input: Pause a tab, and play on in a second. In the first, click "Carry on", and press Escape to decline. Press Escape again, which asks again, and then a third time.
- Right answer: The third Escape declines and leaves the pause menu, as the first did.
- What happened: The question came straight back, at that press and at each one after it. "Cancel" still works.

### For the owner to decide

Each of these follows README.md, and I saw each happen.

- **A second tab gives a retry that isn't counted.** Pause at noon on night 14, try that night in a second tab, and then choose "Carry on" and "Replace it" in the first. The month ends with no retries, and sets "Most you've brought home". Is that acceptable, given that "a retry never helps" to set it?
- **Looking at the earlier try puts a race one click from being lost.** On night 26 and 37,488,426 ahead, I returned to the earlier try's chart. There "Play this sea again" dropped the race without asking, since the finished try got further, and "Try a new sea" dropped both. Should they ask when the other try is unfinished? "Start over" does.
- **A retried month can show a chart with no word of retries.** Finish "with 1 retry", choose "Play this sea again", pause and return. The chart says only "343,055,264 came home", above a "Most you've brought home" of 305,566,838. This belongs with README.md's open question.

### What's called proved

README.md said that it's proved that a save "can be replaced only if" the month holds it or the player agrees. The claims say only that a check passed before play began, and none covers the writing of the save. In a copy, I made "Carry on" write over the save before it checked, and asked again about a save that had been given up. All 175 claims were still proved. README.md now says which part is proved.

## 2027-01-08, second review, at e1a8363

I drove the built page in Chromium, and looked where the review above didn't. The code hasn't changed since, so I didn't try its bugs again, and mine are numbered on from them.

These showed nothing wrong:

- Twenty months in seas 2, 42, 777, 5000 and 9999, ten of which scattered, one just at noon. Every figure in the table matched a separate model of the sea, which was given the same clouds and patches.
- "Safe in the deep", under random ringing in 60 seas. Keeping still then lost one shrimp at most, in 1,096 tries.
- The saved picture in both layouts, and when the bell's sound starts and stops. I counted its notes, and didn't listen.
- Storage that's blocked outright, Back to a page that the browser had kept, and the keys after a click outside the sea.
- Double clicks, a lone finger's double taps, a pinch that begins on a button, and ending a month in windows from 20 by 20 to 3840 by 2160. Thirty retries and returns of a whole month didn't grow the memory.

### Bugs, worst first

**4. Under a resting thumb, a double tap on "Try a night again" counts a retry that the player never confirmed.**

- Input: On a touch screen of 390 by 844, ring by the clock in sea 1 to tick 6500, on night 28. Keep a thumb on the sea, and tap Pause with a second finger. With that finger, tap the left end of "Try a night again" twice, 0.15 seconds apart.
- Right answer: "Which night?" opens and waits, as it does for the same two taps with no thumb down, and for a double click. Only confirming counts a retry, and a retry can't be undone.
- What happened: The second tap pressed "Go back to night 27", which had just appeared there, and the retry was saved. I returned to the earlier try and finished it. It said "343,055,264 came home with 1 retry", and didn't set "Most you've brought home". In a pause, the two buttons overlapped on 10 of the 11 screen sizes that I tried by touch.

**5. After the browser resets its graphics, the chart stays blank, and "Save the chart" saves an empty picture.**

- Input: Show a finished chart, with the canvas drawn by the GPU process. Have that process restart, as a driver's reset would. I used DevTools' `Browser.crashGpuProcess`, and the browser then restored the canvas. Choose "Save the chart".
- Right answer: The chart comes back, as the sea does in play, and the picture shows it.
- What happened: The chart stayed an empty frame, even after the window was resized a little. Every pixel of supper-sea-1.png was transparent, and there was no warning. In mid-month, the strip lost all of its nights and moons but the night being played.

**6. A saved chart can be named for the wrong sea.**

- Input: On sea 1's chart, choose "Save the chart", and then "Try a new sea" before the download begins. That took a gap of 0.2 seconds at full speed, and a whole second did it with the processor slowed four times.
- Right answer: supper-sea-1.png.
- What happened: Sea 1's chart was saved as supper-sea-1197.png, after the new sea. The picture itself was right.

**7. The mouse's right button hides a press or a release of the left.**

- Input: In a new month, press the right button on the sea. After 10 ticks press the left, and after 10 more let go of the right. Hold the left for another 50.
- Right answer: 60 ticks of call. The ticket says that every press reaches the next tick, and that no tick carries a call that the player didn't make.
- What happened: The save had no call at all. The other way round, I let go of the left after 10 ticks while the right was down, and the bell rang on for 50 more, until the right was let go.

### For the owner to decide

- **Following the advice starves the swarm.** A player who rings only at "Hold now", and lets go at the first warning, scattered in each of seas 1 to 12, on nights 22 to 27. They were told to ring only 5 to 12 times in the month. Once the swarm is starving, "Steer them into the green" takes the place of "Hold now" day and night, as README.md says that it should. Should it also say when to ring?
