# Reviews

## 2027-01-09, of ed2b5cd

One small bug, in the handbook's words. I found none in the three promises, in saving, or in Try again.

### What I tried

All of it was on the built site, in Chromium.

- 436 nights of random rules and repeals, and 48 tries again, in all three terms, played at the desk from two tabs with reloads. Each day's plan, quiet, cancellations and stars, and each term's lessons held, agreed with a separate model. The same decisions always gave the same report.
- Try again in a tab that's behind or back from the browser's history, with storage full or damaged, with a double click at eleven window sizes, with a double tap, and with Enter held down. A night after storage was cleared.
- The slowest year that I could write loads in 0.5 s at summer 11, and in 5.6 s with the processor slowed six times.
- The page's claims, by slips planted in a copy. The prover refused going back on a no, going back without looking for a newer year, and four ways for the desk to write the year. It passed going back to the wrong day, a night that names a year you haven't seen, and showing another evening's desk. README.md now says that those are only tested.

### Bugs

1. **The inspector says that the school has never managed what he has just praised it for.**
   - Input: play the careful autumn, and go on to spring. Pin "Nobody may enlarge anything anywhere at any hour" in place of Rule 1, and then nothing until spring 12.
   - Right answer: a comment on spring that's true of this school. A star is a day with both a stable newt and every lesson, and autumn's nine are on the same page. "Requires improvement" is the right title.
   - What it did: under autumn's "Outstanding", with 9 stars and 80 of 80 lessons, spring's comment is "The school can offer lessons or a stable newt, but has yet to manage both."

### For the owner to decide

I saw each of these. README.md allows them all, but they could cost a player something.

1. **A failed save is only mentioned once.** With storage full on day 3, pass a night, dismiss the notice, and pass three more. Nothing more is said, and a reload goes from day 7 to day 3.
2. **Start again, in a tab that's behind, erases days that the tab never showed.** A tab on day 1 had missed the year's going on to summer 9. It asked the usual question, and a yes erased all 33 days. Try again would have caught up and refused.
3. **An earlier term takes two tries to reach,** which is README.md's open question. On spring 5, day 5's report has no button, and nothing on it says why. Going back to day 12 and then to day 5 works. The second question says "7 days will be lost, with any stars, rules and repeals", but not that autumn's verdict and the handbook go too.
4. **Amend replaces a draft that Try again has just brought back,** without asking. Go back to spring 3 of the good year, and choose Amend and then Keep on Rule 1. That evening's rule is gone, and the day that showed it is too.
5. **A saved year that can't be read can't be had back.** With its last character cut off, the page says so and starts a new one. The old text is kept in the browser, but the page offers no way to it.

## 2027-01-09, of 3f20d2b

A second look, where the review above didn't go. Two bugs in where the page opens things on a phone, and a small one in the teachers' notes. I found none in the three promises, and no saved work that was lost without warning.

### What I tried

All of it was on the built site, in Chromium, so the phones were emulated. "The good year" and "the careful autumn" are `good_year` and `careful_term` in site/src/games.tests.

- 2,812 reports from 76 random years, with plans of every length up to seven. Each step was legal by a separate matcher. Each excuse quoted the one word that missed, and each step's picture described the right hour, room, size and disguise. Each handbook's blame and dates of repeal agreed with its reports.
- Going on, the handbook and the memo at 17 window sizes, with a double click or tap on the way to the desk. Widths from 280 to 2,560, doubled text, dark mode, forced colors, and the terms' tabs by keyboard.
- The picture with the biggest newts, and with nine lessons canceled. The copied handbook, and printouts on Letter and A4, which were whole and split no rule between sheets.
- The handbook, old reports and Start again during a night. A browser that blocks storage, and storage that fills and then has room again, with one tab and with two.

### Bugs

1. **On a phone, going on opens the desk below its announcements and its draft.**
   - Input: in a window of 390 by 664, play the good year to spring 12. Scroll until "Go on to summer" is in the middle of the screen, and tap it.
   - Right answer: the desk from its top. Each move is announced the evening before, and this is that evening for two of them.
   - What it did: the screen has the tiles, "Pin up Rule 17", "No new rule tonight" and the last few words of the draft. The vet and both moves are over 100 pixels above it, and the notice board is below it. Nothing in sight says that anything moves. Tap "No new rule tonight", and Rule 14 cancels Transformation at its new hour. The announcements are also out of sight at 360 by 640, 375 by 667 and 390 by 750. "Go on to spring" hides the vet and the start of the moves.
2. **On a short phone, the handbook opens in the middle, and the memo past its start.**
   - Input: in a window of 390 by 664, tap "Handbook" on summer 5 of the good year. Then tap "How to play".
   - Right answer: each from its beginning, as at 390 by 750.
   - What it did: the handbook shows Rules 3 to 9. Its title, both verdicts and "Back to the desk" are all above the screen. The memo opens scrolled down, past its heading and "Each evening you may pin up one rule".
3. **A teacher "also needs" what he has already asked for.**
   - Input: in a new game, pin "Nobody may cast any spell on the newt in the tower at any hour", then "Nobody may cast any spell on the teapot anywhere at any hour", and then "Nobody may summon the newt anywhere at any hour". Read day 3's note for Astronomy.
   - Right answer: a note with Astronomy's two needs, as on the notice board, that says Rule 3 forbids the first one too.
   - What it did: it gives three. "Dr. Vesper needs a first-year to summon the newt in the tower at midnight, and Rule 1 forbids it. Dr. Vesper also needs a prefect to summon the teapot […] Dr. Vesper also needs a first-year to summon the newt in the tower at midnight, and Rule 3 forbids it." The rules that it names are right.

### For the owner to decide

I saw each of these, and nothing rules them out.

1. **"The rules are watertight" can be said of a school with no rules.** Play the careful autumn to day 11, and repeal all nine rules. Day 12's report has the newt growing, and says "No rule was broken, as the school had none." Beside it, eight stars earn "Outstanding", with "The rules are watertight, and so is the newt." The words are the owner's.
2. **An evening's first Repeal moves the list under the pointer.** On day 5 of the careful autumn, at 1280 by 800, click near the top of Rule 2's Repeal. Click there again a second later, to keep it. The list has dropped by a line, so Rules 1 and 2 are now both marked. The desk does say so.
3. **A tab whose save failed doesn't save again once another tab has,** which is a gap that README.md names. With storage full on day 3, play to day 5. Make room, and play on in a second tab. The first still saves no night, and goes on blaming the device. Nothing says that there's another year, or suggests a reload. The second tab's days were never harmed.
