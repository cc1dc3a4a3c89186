# One More School Rule

The class newt is the size of a sofa, and you are the head teacher. Each evening you put one rule together from a person, a spell, an object, a place and an hour. Overnight the pupils look for a legal way to enlarge the newt again, and the teachers find out which lessons you've banned.

Pick tiles until the rule reads as you want, check it against what the lessons need, and pin it up. The next day's plan is acted out in the picture, and the report quotes the word of yours that let the pupils off. You can repeal or amend old rules, and the calendar opens old reports. A quiet day with every lesson held earns a gold star. After twelve days you get the inspector's verdict, and a handbook to copy or print. The term is saved in your browser.

It's written in Stet, whose pages are experimental and have been tried mostly in Chromium. It needs Node 22.15 or later.

    stet run --watch    # serves it at http://127.0.0.1:8080
    stet prove          # proves the claims
    stet test           # runs the tests, a few of them in Chromium
    stet release        # writes the site to site/dist

## The rules that it keeps

1. Every step of a loophole is permitted by the rulebook as it stood that day.
2. A lesson is canceled only if a named rule forbids something that it needs.
3. If the pupils find no plan, the report admits to a quiet day.

The brief leaves the rest open, and these are the choices made here.

- A rule forbids a spell only if all five of its words fit. "Any" and "all but" also catch things that come to the school later.
- A short plan has at most seven spells, one to an hour, and follows one scheme at a time. Undoing the clock starts the hours again.
- Rules see what a thing is at the time. A transformed newt is a teapot, and a pupil in the mortarboard is a teacher. It lands on Mina Quibble, the only first-year in the gang, and stays on for the rest of the day.
- The newt starts each day in the classroom, and grows at most once a day.
- An evening allows one new rule and any number of repeals, which all take effect the next day. A rule can't be pinned up if one that's staying in force already forbids all of it.
- The desk doesn't warn that a draft will cancel a lesson, since the teachers are meant to discover that.
- Something new comes on days 5, 7, 9 and 11, and is announced the evening before. The term is the same every time.

## What's proved

These hold for every rulebook. The first three are claims on the record of a day, in site/src/day.stet, which no other file can build or change.

- Each step of a day's plan is permitted by that day's rulebook, and the plan ends with a bigger newt.
- Each cancellation names a rule that was in force that day, and a need of that lesson which the rule forbids.
- A day is quiet only if no legal plan of up to seven steps exists. The headline is "A quiet day" on just those days.
- The pupils' plan is one of the shortest.
- No lesson on the timetable goes ahead if a rule forbids something that it needs.
- A day's rules are the day before's, without those repealed, and with the new one. Earlier days never change.
- An excuse is about a rule in force that misses the step by exactly one word, and it's about that word.
- A draft is only called a duplicate of a rule that forbids all that it does.
- Start again is only carried out after you've said yes.

The proofs take the game's own tables on trust: what each trick does, which words it counts as, what each lesson needs, and when things arrive. Those are only tested.

## What's only tested

- All that the page shows, apart from the headline's text: the sentences, the picture, the calendar, the stars, the handbook and the verdict. One test plays generated terms, and checks the three rules against the words on the screen with a matcher of its own.
- That nine stars can be earned without canceling a lesson. Nothing shows that nine is the most.
- Saving, two tabs at once, storage that's full or unreadable, and fitting a phone.

Printing is neither proved nor tested.

## Where things are

Everything is under site/src.

| Files | What they have |
|-|-|
| words, rules, lessons, tricks | The school: its words, what a rule forbids, the timetable and the magic |
| search, day, term | The overnight search, the record of a day, and the term |
| wording, excuses, story, handbook, frames | What's said and shown about a day, as plain functions |
| game, replay | The page's state |
| views/, drawings/ | The HTML and the SVG |

The page uses Stet's look, icons, tabs, dialogs, toasts and tooltips. It leaves out three parts that might have fitted.

- extra/data_table, since the timetable is a short list of notices with nothing to sort or filter.
- widgets/combobox, since a row has at most seven words, and tiles show at a glance which of them a rule catches.
- extra/zoomable, since the picture's camera follows the plan by itself.
