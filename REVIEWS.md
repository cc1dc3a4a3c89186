# Reviews

## 2027-01-09, of ed2b5cd

One small bug, in the handbook's words. I found none in the three promises, in saving, or in Try again.

### What I tried

All of it was on the built site, in Chromium.

- 436 nights of random rules and repeals, and 48 tries again, in all three terms, played at the desk from two tabs with reloads. Each day's plan, quiet, cancellations and stars, and each term's lessons held, agreed with a separate model. The same decisions always gave the same report.
- Try again in a tab that's behind or back from the browser's history, with storage full or damaged, with a double click at eleven window sizes, with a double tap, and with Enter held down. A night after storage was cleared.
- The slowest year that I could write loads in 0.5 s at summer 11, and in 5.6 s with the processor slowed six times.
- The page's claims, by slips planted in a copy. The prover refused going back on a no, going back without looking for a newer year, and four ways for the desk to write the year. It passed going back to the wrong day, a night that names a year you haven't seen, and showing another evening's desk. README.md now says that those are only tested.

### Bugs

1. **The inspector says that the school has never managed what he has just praised it for.**
   - Input: play the careful autumn, and go on to spring. Pin "Nobody may enlarge anything anywhere at any hour" in place of Rule 1, and then nothing until spring 12.
   - Right answer: a comment on spring that's true of this school. A star is a day with both a stable newt and every lesson, and autumn's nine are on the same page. "Requires improvement" is the right title.
   - What it did: under autumn's "Outstanding", with 9 stars and 80 of 80 lessons, spring's comment is "The school can offer lessons or a stable newt, but has yet to manage both."

### For the owner to decide

I saw each of these. README.md allows them all, but they could cost a player something.

1. **A failed save is only mentioned once.** With storage full on day 3, pass a night, dismiss the notice, and pass three more. Nothing more is said, and a reload goes from day 7 to day 3.
2. **Start again, in a tab that's behind, erases days that the tab never showed.** A tab on day 1 had missed the year's going on to summer 9. It asked the usual question, and a yes erased all 33 days. Try again would have caught up and refused.
3. **An earlier term takes two tries to reach,** which is README.md's open question. On spring 5, day 5's report has no button, and nothing on it says why. Going back to day 12 and then to day 5 works. The second question says "7 days will be lost, with any stars, rules and repeals", but not that autumn's verdict and the handbook go too.
4. **Amend replaces a draft that Try again has just brought back,** without asking. Go back to spring 3 of the good year, and choose Amend and then Keep on Rule 1. That evening's rule is gone, and the day that showed it is too.
5. **A saved year that can't be read can't be had back.** With its last character cut off, the page says so and starts a new one. The old text is kept in the browser, but the page offers no way to it.
