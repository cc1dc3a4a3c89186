# One More School Rule

The class newt is the size of a sofa, and you are the head teacher. Each evening you put one rule together from a person, a spell, an object, a place and an hour. Overnight the pupils look for a legal way to enlarge the newt again, and the teachers find out which lessons you've banned.

Pick tiles until the rule reads as you want, check it against what the lessons need, and pin it up. The next day's plan is acted out in the picture, and the report quotes the word of yours that let the pupils off. You can repeal or amend old rules, and the calendar opens old reports, from which you can try an evening again. A quiet day with every lesson held earns a gold star. After twelve days you get the inspector's verdict, and a handbook to copy or print. That was autumn. Your rules stay in force for spring and summer, when the lessons and the newt start to move. The year, and whatever is on your desk, are saved in your browser.

It's written in Stet, whose pages are experimental and have been tried mostly in Chromium. It needs Node 22.15 or later.

    stet run --watch    # serves it at http://127.0.0.1:8080
    stet prove          # proves the claims
    stet test           # runs the tests, a few of them in Chromium
    stet release        # writes the site to site/dist

## The rules that it keeps

1. Every step of a loophole is permitted by the rulebook as it stood that day.
2. A lesson is canceled only if a named rule forbids something that it needs.
3. If the pupils find no plan, the report admits to a quiet day.
4. Every day's loophole, cancellations and star answer to that day's own rulebook, timetable and newt's room.
5. Nothing in a later term changes a finished term's reports, stars or verdict.
6. A game that was saved when there was only one term opens as autumn, with the same plans, stars and verdict, and can go on.
7. Going back never changes the day that you go back to, or any before it.
8. Making the same decisions again gives the same days.
9. Apart from a night and Start again, only a yes to "Try again from here" changes the saved year, and never from a tab that's behind.
10. Whatever a button opens is seen from its beginning, and the focus goes there.
11. You're told of every night that isn't saved.

### The year

- Autumn, spring and summer have days 1 to 12 each, and their own stars, figures and verdict. Rules stay in force from term to term, and their numbers run on. Each holiday the vet gets the newt back to the size of a sofa.
- Something new comes on days 5, 7, 9 and 11 of autumn. Something moves on days 1, 4, 7 and 10 of spring and summer, as site/src/moves.stet lists, and stays there until it's moved again. Each is announced the evening before, and the year is the same every time.
- After autumn and spring, whatever the verdict, the handbook offers to go on. That opens the desk for an ordinary evening, and saves nothing. So until that night, a reload or another tab shows the handbook, and the draft and repeals are kept.
- Summer ends the game. Start again asks first, and goes back to before autumn.
- A spring or summer day is named with its term, as "spring 3". A plain "day 3" is autumn's.
- The calendar and the stars show the term of the report that's open. A term can be picked once its day 1 has come, which opens its latest report.
- The notice board has tomorrow's timetable in order of hour, marks what moves, and says where the newt will start. It strikes out a need that a rule in force forbids in tomorrow's room and hour, while its "Canceled today" stamp is about today's.
- A canceled lesson's note and stamp name every rule that forbids any of its needs, once each. The stamp has them lowest number first. The handbook blames each of them, but the totals count the lesson once.
- In the note, a rule goes with the first of the lesson's needs that it forbids. Each such need is given once, followed by its rules, lowest number first, and the needs come in the order of their lowest rules.
- The handbook covers the finished terms, and stands as at the last verdict. It can be opened in the desk's place during a later term, and gives way to the desk when a new day comes.
- The comment for "Requires improvement" is about its own term alone: "Whenever the newt was stopped this term, so was a lesson."
- "The rules are watertight" goes by the term's stars, even if the rules that earned them have since been repealed.
- The comment for "Outstanding" has different news of Miss Quibble in each term, and she only leaves in summer's.
- A rule that's written after a quiet day, on the evening of an announcement, is "Written in dread of" all that was announced.

### Trying again

- "Try again from here" is on each old report of the current term, and on the last of the term before. A term is the current one until the next one's day 1 has come, so a second try can go further. The button is disabled overnight.
- It asks first, naming the day and how many days will be lost. No changes nothing.
- On yes, that day is today again, and the later ones are gone with their stars, rules, repeals and rule numbers. The desk has that evening's rule as its draft, or the usual draft if nothing was pinned, and that evening's repeals marked. Both are saved at once, and the focus goes to the report.
- A term's last day shows the handbook, and going on finds that decision on the desk.
- If the year has changed in another tab since the question was asked, or had already, a yes only catches up and says so. That's so whether or not this tab heard of the change.
- It can be done any number of times, at no cost, and can't be undone except by playing.

### The rest

The brief leaves the rest open, and these are the choices made here.

- A rule forbids a spell only if all five of its words fit. "Any" and "all but" also catch things that come to the school later.
- A short plan has at most seven spells, one to an hour, and follows one scheme at a time. Undoing the clock starts the hours again.
- Rules see what a thing is at the time. A transformed newt is a teapot, and a pupil in the mortarboard is a teacher. It lands on Mina Quibble, the only first-year in the gang, who can't take it off for the rest of the day.
- The newt starts each day in its own room, which in autumn is the classroom, and grows at most once a day.
- An evening allows one new rule and any number of repeals, which all take effect the next day. A rule can't be pinned up if one that's staying in force already forbids all of it.
- Amend replaces the draft without asking.
- An evening's first Repeal moves the list of rules down, so a second click in the same place may land on another rule.
- A decision is saved the moment that it's made. Tabs share one year and one desk. The page's messages and the storage key call the saved year "the term", as the game once had only one. Everywhere else, a term is autumn, spring or summer.
- A tab that has fallen behind on the year saves nothing, unless you say yes to Start again there. At the first attempt to change the year or the desk, it catches up, and says for ten seconds that this wasn't done.
- A tab that has only missed a change to this evening's desk says nothing. A tile or a repeal there changes the newest desk, and a night takes the draft and the repeals that the tab was showing.
- If the browser won't save the year, the page says so, and play goes on in that tab alone, going back included. It saves no desk until its year has been saved, and may need a reload to catch up with other tabs.
- There's one warning at a time, for the year or the desk, and it goes once they're saved. If you dismiss it, each night, Try again or Start again that isn't saved brings it back, but a tile or a repeal doesn't.
- Going on, "Back to the desk" and Amend open the desk, and a night opens the picture. A day of the calendar, "Back to day 3", Try again and Start again open the report, with as much of the picture above it as leaves room for its headline.
- The terms' tabs keep the focus, for the arrow keys. So does a step's number, which only sets the picture and scrolls to it.
- A newt that's too long for the picture is drawn further left, so a big one in the kitchen or the greenhouse has its head in another room.
- The desk doesn't warn that a draft will cancel a lesson, since the teachers are meant to discover that.

## What's proved

These hold for every rulebook, and for every list of saved decisions.

**A day.** Most of these are claims on the record of a day, in site/src/day.stet. No other file can build or change that record.

- Each step of a day's plan is permitted by that day's rulebook, and the plan starts with the newt in that day's room and ends with a bigger newt. It has at most seven steps, and no legal plan is shorter.
- A lesson is canceled if, and only if, it has started and a rule forbids something that it needs, in that day's room and at that day's hour. Each cancellation names every such rule in force and no other, once, lowest number first, and each with a need that it forbids. No lesson is counted twice.
- For the teacher's note, those rules are grouped by need. No need comes twice, each has all of its own rules in order, and the needs come in the order of their lowest rules. Which need a rule goes with, if it forbids several, is only tested.
- A day is quiet if, and only if, no legal plan of up to seven steps exists. The headline's text is "A quiet day" on just those days.
- A day earns a star if, and only if, it's quiet and every lesson can be held. A term's stars are the number of its own days that do.

**Moves.**

- Nothing moves in autumn.
- The newt's room, or a lesson's room or hour, differs from the day before only by one of that day's listed moves, and each listed move happens on its day. That the desk announces that list is only tested.
- Each day's timetable is in order of hour.

**The year.**

- It opens with no rules and an incident, and has one more day for each decision until it's over. Working it out never panics, and always ends.
- A day's rules are the day before's, without those that the evening's decision repealed, and with its new one. So a rule is never in force before it's written, or after it's repealed. A new day never changes an earlier one.
- A rule's number is never used again in that year, and a repealed rule never comes back under it.
- Two years that begin with the same decisions begin with the same days.
- No later decision changes an earlier day's rules, plan or cancellations, or any of the figures from which a finished term's verdict is worked out.
- The newt's size in any term is between a sofa and the school.
- The handbook has figures for each term whose twelve days have come, and no other. A term's lessons held and canceled add up to its timetable, and the newt has grown once for each day that isn't counted as quiet.
- In a term that "Requires improvement", every quiet day has a canceled lesson, as the inspector says.
- The handbook lists every rule that was in force by the last verdict and no other, and marks as repealed just those that were gone by then.

**The magic.**

- A plan has one spell to an hour, in order, and only undoing the clock starts the hours again.
- While the newt is a teapot, no step is cast on "the newt", and at other times none is cast on "the teapot". No step is cast by a teacher before the mortarboard is summoned, or by a first-year after.
- Within a day, the newt changes rooms only when it's summoned, and the step that gets the pupils their wish is cast in its room.
- A trick that works for somebody works for anyone who's about, at any hour when the wand is cool. It works beside the newt in any room, and if it works away from the newt, it works everywhere.

**Excuses and drafts.**

- An excuse is about a rule in force that misses the step by exactly one word, and it's about that word. If there's such a rule, an excuse is found: the pettiest, and then the newest. The one exception is that a ban on every spell on a prop isn't quoted for a step on something else.
- A draft is a duplicate if, and only if, one rule that's staying in force forbids all that it does.

**Saving.** The page tells the saving code which year you were looking at, and which day you chose. These rules take its word for both.

- Recording a decision never changes an earlier one. It's added if, and only if, the saved year is still the one that you were looking at, and isn't over.
- You go back if, and only if, the saved year is still the one that you were looking at, the day is before today, and no earlier term would lose a day. Otherwise the saved decisions stay as they were.
- Going back keeps just the decisions that led to that day, so that day and every one before it are as they were. It hands that evening's rule and repeals to the desk.
- A saved draft and its repeals are only handed back on the evening, and after the decisions, that they were written for.

**The page.** These rest on Stet's experimental model of a page. Their claims are in site/src/app.stet, and on `save` in site/src/saved_desk.stet.

- Only a night, Start again or Try again changes the saved year. The only other write is to the saved desk.
- Start again and Try again are only carried out after you've said yes.
- Start again aside, nothing is saved until the tab has looked for a newer year and reported none. That the look finds a newer year when there is one is only tested.

### Where the proofs stop

- They take the game's own definitions on trust: what "any" and "all but" catch, which tricks make up a scheme, when each can follow another, which words they count as, what each lesson needs, when things arrive, what moves and when, the terms' lengths, and which excuses are pettier. Those are only tested.
- They don't follow your clicks to the saving code, or its answers back to the page. So it's only tested that a night saves the decision that you made, that Try again goes back to the day that it asked about, and that each names the year that you were looking at. It's also only tested that the page shows the saved year with that evening's desk, and won't pin up a duplicate.
- The page's claims say who may write the year, and not what they write. That a night and Try again use the proved saving code, and that only the desk's last two buttons begin a night, is only tested.
- They end at the values that the views are given. No claim says what's drawn.

## What's only tested

- All that the page shows: the sentences, the picture, the calendar, the stars, the handbook and the verdict. site/src/inspector.tests reads a report's steps, notes, rules and stars off the screen. It checks them against a timetable and a matcher of its own, and against the proved search. That's done for generated days in every term, for every day of a year that's played at the desk, and for a ban on each thing that a lesson needs. In that year it also checks each evening's announcements and timetable.
- The rest of the handbook: its order, each rule's history and blame, how its totals are split, the newt's exact size, and the verdict.
- Going on, opening the handbook during a term, switching terms, and opening a game that was saved when there was only one term.
- Which reports offer to try again, what the question says, that the desk then shows that evening's decision, and that other tabs follow. Every evening of one whole year is tried again at the desk.
- That the memo's ten stars can be earned in autumn without canceling a lesson, by clicking only the tiles that each evening offers. No test or proof shows that ten is the most.
- Closing the tab during an evening or a night, two tabs at once, each kind of control in a tab that has fallen behind, and storage that's full or unreadable. When the warning shows is checked against a model, for generated play.
- That something has the focus after each kind of button, and that what each one opens has it, with its beginning on the screen. That's tried in four windows, from 320 by 200 to 1280 by 800.
- Fitting a phone, with no button over any words, and no snore over the blackboard's.
- That Print asks for one printout, and that Chromium's print styles then show the whole handbook, across the sheet, and nothing else.

The printout's colors, and where it breaks between sheets, are neither proved nor tested.

## What's checked as it runs

A saved year that can't be read, or has more than 36 decisions, is set aside for a new one. The page says so until you dismiss that or pass the first night. Dismissing it saves nothing, so a reload before that night says it again.

The views and the picture aren't proved never to panic, so their indexes are checked as they're drawn.

## Where things are

Everything is under site/src.

| Files | What they have |
|-|-|
| words, rules, lessons, tricks | The school: its words, what a rule forbids, the timetable and the magic |
| terms, moves | The three terms, how their days are numbered and named, and what moves when |
| search, day, year | The overnight search, the record of a day, and the year |
| wording, excuses, story, handbook, frames | What's said and shown about a day, as plain functions |
| saves, game, replay, opening, printer | What's saved, the page's state, how it goes to what a button opens, and its way to the print dialog |
| views/, drawings/ | The HTML and the SVG |

The page uses Stet's look, icons, tabs, dialogs, toasts and tooltips. It leaves out three parts that might have fitted.

- extra/data_table, since the timetable is a short list of notices with nothing to sort or filter.
- widgets/combobox, since a row has at most seven words, and tiles show at a glance which of them a rule catches.
- extra/zoomable, since the picture's camera follows the plan by itself.
