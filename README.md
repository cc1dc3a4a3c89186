# One More School Rule

This is a puzzle game for anyone who has argued with a clever child. You're the head teacher of a magic school, and the class newt is the size of a sofa. Each evening you write one rule. Overnight the pupils look for a legal way to enlarge the newt again, and the teachers find out which lessons you've banned.

## Run it, and play an evening

The game is a web page with no server. It's written in Stet, whose pages are experimental and have been tried mostly in Chromium, and it needs Node 22.15 or later.

    stet run --watch

Open http://127.0.0.1:8080, and pick the tiles **Any person**, **Any place** and **Any hour**. Your draft now reads "Nobody may enlarge the newt anywhere at any hour." Choose **Pin up Rule 1**. In the morning, the picture acts out the pupils' plan, and the report says:

> **The newt is now the size of a grand piano**
>
> The music teacher has asked for it to be tuned.
>
> 1. Barnaby Pettifog (prefect) cast Enlarge on the pumpkin in the greenhouse at midnight. It was said to be for a project. “Rule 1 says ‘the newt.’ This was the pumpkin.”
> 2. Mina Quibble (first-year) cast Summon on the pumpkin in the classroom at dawn. It was left unattended next to the newt, briefly.

Now close that loophole, but read the notice board first, since Gardening needs to enlarge the pumpkin too. A quiet day with every lesson held earns a gold star. You can repeal or amend old rules, and the calendar opens old reports, from which you can try an evening again. After each of the three terms you get the inspector's verdict, and a handbook to copy or print. Your browser saves the game as you go.

## The rules that must always hold

The first six are proved, within the limits that the next section gives. The last three are only tested.

1. Every step of a loophole is permitted by the rulebook as it stood that day.
2. A lesson is canceled if, and only if, it has started and a named rule forbids something that it needs.
3. The report admits to "A quiet day" if, and only if, no legal plan of up to seven steps exists.
4. Every day's loophole, cancellations and star answer to that day's own rulebook, timetable and newt's room.
5. The same decisions always give the same days. So a later term never changes a finished one's reports, stars or verdict, and going back never changes the day that you go back to, or any before it.
6. Only a night, a yes to Start again or a yes to "Try again from here" changes the saved year, and only Start again does so from a tab that's behind.
7. A game that was saved when there was only one term opens as autumn, with the same plans, stars and verdict, and can go on.
8. Whatever a button opens is seen from its beginning, and the focus goes there.
9. You're told of every night that isn't saved.

## What's proved, and what's only tested

The rest of the game's rules are below, by topic. Those under "Proved" hold for every rulebook and every list of saved decisions, and the others are only tested. The proofs have three limits.

- They take the game's own definitions on trust. These are what "any" and "all but" catch, which tricks make up a scheme, when each can follow another, which words they count as, what each lesson needs, when things arrive or move, the terms' lengths, and which excuses are pettier.
- They end at the values that the views are given, so all that the page shows is only tested. The views aren't proved never to panic, and their indexes are checked as they're drawn.
- Those about the page rest on Stet's experimental model of one. They say who may write the saved year, but not what's written. So it's only tested that a night and Try again use the proved saving code, and give it your choice and the year that you were looking at. It's also only tested that a tab's look for a newer year finds one if it's there, that just the desk's last two buttons begin a night, and that the page shows the saved year with that evening's desk.

The printout's colors, and where it breaks between sheets, are neither proved nor tested.

### Writing rules

**Proved**

- A rule forbids a spell only if all five of its words fit.
- An evening allows one new rule and any number of repeals, which all take effect the next day. Nothing else changes the rules. A number is never used again in that year, even by the rule that had it.
- A draft is a duplicate if, and only if, one rule that's staying in force forbids all that it does.

**Only tested**

- "Any" and "all but" also catch things that come to the school later.
- A duplicate can't be pinned up. The desk doesn't warn that a draft will cancel a lesson, since the teachers are meant to discover that.
- Amend replaces the draft without asking.

An evening's first Repeal moves the list of rules down, so a second click in the same place may land on another rule. No test checks that.

### The pupils' plans

**Proved**

- A plan has at most seven steps, and no legal plan is shorter.
- It ends with a bigger newt. The newt changes rooms only when it's summoned, and the step that gets the pupils their wish is cast in its room.
- A plan has one spell to an hour, in order, and only undoing the clock starts the hours again.
- Rules see what a thing is at the time. While the newt is a teapot, no step is cast on "the newt", and at other times none is cast on "the teapot". No step is cast by a teacher before the mortarboard is summoned, or by a first-year after.
- A trick that works for somebody works for anyone who's about, at any hour when the wand is cool. It works beside the newt in any room, and if it works away from the newt, it works everywhere.
- An excuse is about the one word by which a rule in force misses the step. If there's such a rule, an excuse is found, which is the pettiest and then the newest. The exception is that a ban on every spell on a prop isn't quoted for a step on something else.

**Only tested**

- A plan follows one scheme at a time.
- The mortarboard lands on Mina Quibble, the only first-year in the gang, who is a teacher for the rest of the day.
- A newt that's too long for the picture is drawn further left, so a big one in the kitchen or the greenhouse has its head in another room.

### Lessons and stars

**Proved**

- A cancellation names every rule that forbids any of the lesson's needs, and no other, lowest number first. Each comes once, with a need that it forbids. No lesson is counted twice.
- For the teacher's note, those rules are grouped by need. Each need comes once, with its rules in order, and the needs come in the order of their lowest rules.
- A day earns a star if, and only if, it's quiet and every lesson can be held. A term's stars are those of its own days.

**Only tested**

- A rule that forbids several of a lesson's needs goes with the first of them in the note.
- The notice board has tomorrow's timetable, marks what moves, and says where the newt will start. It strikes out a need that a rule in force forbids in tomorrow's room and hour, while its "Canceled today" stamp lists the rules of today's cancellation.

### The year

**Proved**

- The year opens with no rules and an incident, and has one more day for each decision until it's over. Working it out never panics, and always ends.
- Nothing moves in autumn, when the newt starts in the classroom. After that, the newt's room and the lessons' rooms and hours change by just the moves that site/src/moves.stet lists for each day. Each day's timetable is in order of hour.
- The newt's size is always between a sofa and the school.

**Only tested**

- Autumn, spring and summer have days 1 to 12 each. A plain "day 3" is autumn's, and a later day is named with its term, as "spring 3".
- Something new comes on days 5, 7, 9 and 11 of autumn, and something moves on days 1, 4, 7 and 10 of spring and summer. Each is announced the evening before.
- Each holiday the vet gets the newt back to the size of a sofa, but the rules stay in force and their numbers run on.
- After autumn and spring, whatever the verdict, the handbook offers to go on. That opens the desk for an ordinary evening, and saves nothing. So until that night, a reload or another tab shows the handbook, and the draft and repeals are kept.
- Summer ends the game. Start again goes back to before autumn.
- The calendar and the stars show the term of the report that's open. A term can be picked once its day 1 has come, which opens its latest report.
- The memo's ten stars can be earned in autumn with the tiles on offer, and without canceling a lesson. Nothing shows that ten is the most.

### The handbook

**Proved**

- It has figures for each term whose twelve days have come, and no other. A term's lessons held and canceled add up to its timetable, and the newt has grown once for each day that isn't counted as quiet.
- It stands as at the last verdict. It lists every rule that had been in force by then and no other, and marks as repealed just those that were gone.
- The comment for "Requires improvement" is true of every term that gets it: "Whenever the newt was stopped this term, so was a lesson."

**Only tested**

- Tests check the verdict, the split of the totals, the newt's exact size, and the rules' order and histories. Each rule that cancels a lesson is blamed for it. One that's written after a quiet day, on the evening of an announcement, is "Written in dread of" all that was announced.
- "The rules are watertight" goes by the term's stars, even if the rules that earned them have since been repealed. That comment has different news of Miss Quibble in each term, and she only leaves in summer's.
- The handbook can be opened in the desk's place during a later term, and gives way to the desk when a new day comes.
- Print asks for one printout, which has the whole handbook across the sheet, and nothing else.

### Trying again

**Proved**

- You go back if, and only if, the saved year is still the one that you were looking at, the day is before today, and no earlier term would lose a day. Otherwise the saved decisions stay as they were.
- Going back makes that day today again. It keeps just the decisions that led there, and hands that evening's rule and repeals to the desk.

**Only tested**

- "Try again from here" is on each old report of the current term, and on the last of the term before. A term is current until the next one's day 1 has come, so a second try can go further. The button is disabled overnight.
- The question names the day, and how many days will be lost with their stars, rules and repeals. A no changes nothing.
- On a yes, the year and the desk are saved at once, and the lost rules' numbers are free again. If nothing was pinned that evening, the desk has the usual draft, which bans exactly what was last done to the newt. A term's last day shows the handbook, and going on finds that evening's desk.
- If another tab has changed the year before you say yes, this one only catches up and says so, whether or not it had heard of the change.
- You can try again any number of times, at no cost, and can't undo it except by playing.

### Saving

The browser keeps the year's decisions and the desk, and its tabs share them. The page's messages and the storage key call the saved year "the term", as the game once had only one. Everywhere else, a term is autumn, spring or summer.

**Proved**

- Recording a decision never changes an earlier one. It's added if, and only if, the saved year is still the one that you were looking at, and isn't over.
- A saved draft and its repeals are only handed back on the evening, and after the decisions, that they were written for.
- Besides those of rule 6, the page's only write is to the saved desk. Start again aside, nothing is saved until the tab has looked for a newer year and reported none.

**Only tested**

- A decision is saved the moment that it's made, and so is each change to the desk.
- At the first attempt to change the year or the desk, a tab that's behind catches up, and says for ten seconds that this wasn't done.
- A tab that has only missed a change to this evening's desk says nothing. A tile or a repeal there changes the newest desk, and a night takes the draft and the repeals that the tab was showing.
- If the browser won't save the year, play goes on in that tab alone, going back included. The tab saves no desk until its year has been saved, and may need a reload to catch up with others.
- There's one warning at a time, for an unsaved year or desk, and it goes once they're saved. If you dismiss it, each night, Try again or Start again that isn't saved brings it back, but a tile or a repeal doesn't.
- A saved year is checked as it's read. One that can't be read, or has more than 36 decisions, is set aside for a new one, and the page says so until you dismiss that or pass the first night. Dismissing it saves nothing, so a reload before that night says it again.

### Getting around the page

These are only tested, and rule 8 is tried in four windows, from 320 by 200 to 1280 by 800.

- Going on, "Back to the desk" and Amend open the desk, and a night opens the picture. A day of the calendar, "Back to day 3", Try again and Start again open the report, with as much of the picture above it as leaves room for its headline.
- Something has the focus after each kind of button. The terms' tabs keep it, for the arrow keys. So does a step's number, which only sets the picture and scrolls to it.
- The page fits a phone, with no button over any words, and no snore over the blackboard's.

## Working on it

    stet prove          # proves the claims
    stet test           # runs the tests, some in Chromium, in about ten minutes
    stet release        # writes the site to site/dist

Everything is under site/src. The claims are beside their code, and most of those on a day are in day.stet, since no other file can build or change that record. Most of those on the page are in app.stet.

| Code | What it has |
|-|-|
| words, rules, lessons, tricks | The school's words, what a rule forbids, the timetable and the magic |
| terms, moves | How the days are numbered and named, and what moves when |
| search, day, year, saves | The overnight search, the record of a day, the year, and how what's saved may change |
| wording, excuses, story, handbook, frames | What's said and shown about a day, as plain functions |
| game, drafting | The year that's shown, with the three things that change it, and tonight's draft and repeals |
| saved_year, saved_desk, catching_up, warnings | The browser's storage, the look before each write, and the two warnings |
| opening, replay, printer | Going to a part of the page, acting out a day, and the print dialog |
| views/, drawings/ | The HTML and the SVG |

A .tests file is named for the module or the part of the game that it tests. Those about storage are saving, two_tabs, catching_up, unreadable and unsaved. Four files only have helpers: games has years to play, playing has a player's steps, reading reads the page, and inspector checks a report.

inspector.tests has a timetable, moves, a matcher and teachers' notes of its own. With those and the proved search, it checks generated days in every term, a whole year that's played at the desk and then tried again, and a ban on each thing that a lesson needs. unsaved.tests has a model of when the warning shows, which it checks against generated play. These look like copies of the game, as do the spec functions, `short_plan` and the numbers in claims. Keep them all apart from the code that they check, or one slip would change both.

The page uses Stet's look, icons, tabs, dialogs, toasts and tooltips. It leaves out extra/data_table, since the timetable is a short list with nothing to sort or filter. It leaves out widgets/combobox, since a row has at most seven words and tiles show at a glance which a rule catches, and extra/zoomable, since the picture's camera follows the plan by itself.
