// Reads the page as a suspicious parent would. The timetable, what moves, the rules in force and
// what they forbid are worked out here from plain words. The plan comes from the game's proved
// search, which is given a rulebook that's made here.
import test_tabs { BrowserTab, css }
import ./playing { square }
import ./reading { picture }
import ./rules { Rule, Rulebook, Scope }
import ./search { find_loophole }
import ./year { Decision }
import ./tricks { Step }
import ./wording

pub data Class {
  title: Text,
  teacher: Text,
  first_day: Int,
  room: Text,
  hour: Text,
  spells: List<Text>,
}

fn class(
  title: Str,
  teacher: Str,
  first_day: Int,
  room: Str,
  hour: Str,
  spells: List<Text>,
) -> Class {
  Class { title, teacher, first_day, room, hour, spells }
}

pub fn Class.needs(self) -> List<Text> { @spells.map(spell => "{spell} in the {@room} at {@hour}") }

const hours: List<Text> = ["midnight", "dawn", "noon", "teatime", "dusk"]

// What moves on a day of the year, and where to. Spring 1 is day 13, and summer 1 is day 25.
table moves(day: Int) -> List<(Text, Text)> {
  13   => [("The newt", "kitchen"), ("Dueling", "greenhouse")]
  16   => [("Deportment", "noon")]
  19   => [("Cookery", "greenhouse"), ("Transformation", "library")]
  22   => [("Astronomy", "dusk")]
  25   => [("The newt", "library"), ("Transformation", "teatime")]
  28   => [("History", "dawn"), ("Deportment", "dusk")]
  31   => [("Dueling", "tower"), ("Fractions", "kitchen")]
  34   => [("The newt", "greenhouse"), ("Gardening", "dusk")]
  else => []
}

// Everywhere that something has been sent by a day, in order.
fn destinations(name: Str, day: Int) -> List<Text> {
  List.filled_by(day + 1, moves)
    .flat_map(it => it.filter(move => move.0 == name).map(move => move.1))
}

fn newts_room(day: Int) -> Text { destinations("The newt", day).last() else "classroom" }

pub fn classes_on(day: Int) -> List<Class> {
  var classes = autumn_classes().filter(it => it.first_day <= day)
  for edit lesson in classes {
    for to in destinations(lesson.title, day) {
      if hours.has(to) { lesson.hour = to } else { lesson.room = to }
    }
  }

  hours.flat_map(hour => classes.filter(it => it.hour == hour))
}

fn autumn_classes() -> List<Class> {
  [
    class("Astronomy", "Dr. Vesper", 0, "tower", "midnight", [
      "a first-year to summon the newt",
      "a prefect to summon the teapot",
    ]),
    class("Cookery", "Mrs. Dollop", 0, "kitchen", "dawn", [
      "a first-year to summon the pumpkin",
      "a prefect to enlarge the teapot",
    ]),
    class("Fractions", "Mr. Halfpenny", 7, "classroom", "dawn", [
      "a teacher to shrink the newt",
      "a first-year to summon the ruler",
      "a teacher to shrink the ruler",
      "a teacher to undo the newt",
    ]),
    class("Transformation", "Professor Otherwise", 0, "classroom", "noon", [
      "a prefect to transform the newt",
      "a teacher to undo the teapot",
    ]),
    class("Dueling", "Major Flinch", 5, "library", "noon", [
      "a first-year to summon the mirror",
      "a prefect to enlarge the mirror",
    ]),
    class("History", "Dr. Yore", 11, "tower", "noon", [
      "a first-year to summon the clock",
      "a ghost to undo the clock",
    ]),
    class("Gardening", "Miss Mulch", 0, "greenhouse", "teatime", [
      "a first-year to enlarge the pumpkin",
      "a teacher to summon the teapot",
    ]),
    class("Deportment", "Madame Plumb", 9, "kitchen", "teatime", [
      "a prefect to summon the mortarboard",
      "a teacher to enlarge the mortarboard",
    ]),
    class("Literature", "Mr. Folio", 0, "library", "dusk", [
      "a first-year to transform the pumpkin",
      "a teacher to undo the pumpkin",
    ]),
  ]
}

fn catches<T>(scope: Scope<T>, text: Str, name: fn(T) -> Text) -> Bool {
  match scope {
    :all => true
    :only(word) => text.contains(name(word))
    :all_but(word) => not text.contains(name(word))
  }
}

// `line` is a sentence from the report that has one word of each kind.
fn forbids(rule: Rule, line: Str) -> Bool {
  text = line.lower_ascii()
  catches(rule.person, text, person => person.label.lower_ascii())
    and catches(rule.spell, text, spell => " {spell.name} ")
    and catches(rule.thing, text, thing => "the {thing.name}")
    and catches(rule.place, text, place => "in the {place.name}")
    and catches(rule.hour, text, hour => "at {hour.name}")
}

fn rules_after(decisions: [Decision]) -> Map<Int, Rule> {
  var in_force = Map<Int, Rule>(), written = 0
  for decision in decisions {
    in_force.retain((number, _) => not decision.repeals.has(number))
    if decision.rule is some(rule) {
      written += 1
      in_force[written] = rule
    }
  }

  in_force
}

// The note that the teacher should write. There's none if the lesson goes ahead.
fn complaint(lesson: Class, in_force: Map<Int, Rule>) -> Text? {
  // A rule goes with the first need that it forbids, and a need comes in with its lowest rule.
  var rules_by_need = Map<Text, List<Int>>()
  for number, rule in in_force {
    need = lesson.needs().first_where(it => forbids(rule, it)) else continue
    rules_by_need.get_or_insert(need, []).push(number)
  }

  var note = "{lesson.title}.", needs = "needs"
  for need, numbers in rules_by_need {
    note += " {lesson.teacher} {needs} {need}, and Rule {numbers[0]} forbids it."
    for number in numbers[1..] { note += " So does Rule {number}." }
    needs = "also needs"
  }

  if rules_by_need.is_empty() { none } else { note }
}

// What should have happened on the day after some decisions. A quiet day has no steps.
data Expected { in_force: Map<Int, Rule>, steps: List<Step>, lost: List<Class>, has_star: Bool }

fn day_after(decisions: [Decision]) -> Expected {
  in_force = rules_after(decisions)
  var book = Rulebook()
  for _, rule in in_force { book.add(rule) }
  steps = find_loophole(book, decisions.size) else []
  lost = classes_on(decisions.size).filter(lesson => complaint(lesson, in_force) is not none)
  Expected { has_star: steps.is_empty() and lost.is_empty(), in_force, steps, lost }
}

// The report that's open has to be that of the day after these decisions.
pub fn check_report(tab: BrowserTab, decisions: [Decision]) {
  Expected { in_force, steps, lost, has_star } = day_after(decisions)

  deeds = tab.texts(css(".deed"))
  expect deeds.size == steps.size
  for i, step in steps { expect forbids(Rule.against(step.act()), deeds[i]) }
  expect deeds.is_empty() == (tab.texts(css(".report h2")) == ["A quiet day"])
  expect deeds.is_empty() == tab.has_text(css(".summary"), "found no plan")
  for deed in deeds { expect in_force.all((_, rule) => not forbids(rule, deed)) }
  check_newt(tab, deeds, decisions.size)

  expect tab.texts(css(".cancellations li")) == lost.filter_map(it => complaint(it, in_force))
  for room in ["classroom", "library", "kitchen", "greenhouse", "tower"] {
    expect tab.texts(css(".signs-{room} .canceled"))
      == lost.filter(it => it.room == room).map(it => "No {it.title}")
  }

  award = "A gold star! All {classes_on(decisions.size).size} lessons went ahead, too."
  expect tab.texts(css(".award")) == if has_star { [award] } else { [] }

  if tab.count(css(".report details:not([open])")) > 0 { tab.click(css(".report summary")) }
  expect tab.texts(css(".in-force li"))
    == in_force.map((number, rule) => "Rule {number}. {wording.sentence(rule)}")
}

// The newt starts in that day's room, and unless it's summoned, that's where it grows.
fn check_newt(tab: BrowserTab, deeds: [Text], day: Int) {
  room = newts_room(day)
  if tab.is_visible("Skip") { tab.click("Skip") }
  if tab.is_visible("Replay") { tab.click("Replay") }
  expect picture(tab).contains("The newt is in the {room},")

  is_summoned =
    deeds.any(it => it.contains("Summon on the newt") or it.contains("Summon on the teapot"))
  if deeds.last() is some(deed) and not is_summoned { expect deed.contains("in the {room}") }
}

// The desk and the notice board have to give warning of this day, and of nothing else.
pub fn check_notices(tab: BrowserTab, day: Int) {
  tab.click("What the lessons need")
  expect tab.is_visible("Tomorrow the newt starts in the {newts_room(day)}.")
  expect tab.texts(css(".lessons li > :first-child")).map(it => it.lower_ascii())
    == classes_on(day).map(it => "{it.title.lower_ascii()} {it.room}, {it.hour}")

  news = tab.texts(css(".arrival")).join(" ")
  expect news.split_text(" moves to ").list().size == moves(day).size + 1
  expect tab.texts(css(".stamp")).count(it => it.starts_with("Moves")) == moves(day).size
  for (name, to) in moves(day) {
    expect news.contains(
      if hours.has(to) { "{name} moves to {to}," } else { "{name} moves to the {to}," }
    )
    notice = if name == "The newt" { css(".newt-room") } else { css(".lessons li", showing: name) }
    expect tab.has_text(notice, "Moves tomorrow")
  }
}

// What a day's square is called, as a screen reader says it.
fn label(number: Int, day: Expected) -> Text {
  date = match number {
    0 => "Before term"
    1..=12 => "Day {number}"
    13..=24 => "Spring {number - 12}"
    else => "Summer {number - 24}"
  }

  if day.has_star { return "{date}: a gold star" }
  newt = if day.steps.is_empty() { "quiet" } else { "the newt grew" }
  match day.lost.size {
    0 => "{date}: {newt}"
    1 => "{date}: {newt}, 1 lesson canceled"
    else => "{date}: {newt}, {day.lost.size} lessons canceled"
  }
}

// The calendar and the score have to agree with every day so far of the last decision's term.
pub fn check_stars(tab: BrowserTab, decisions: [Decision]) {
  var stars = 0
  first = if decisions.size <= 12 { 0 } else if decisions.size <= 24 { 13 } else { 25 }
  for number in first..=decisions.size {
    day = day_after(decisions[..number])
    expect tab.name_of(square(number)) == label(number, day)
    expect (tab.count(square(number, ".star")) == 1) == day.has_star
    expect (tab.count(square(number, ".incident")) == 0) == day.steps.is_empty()
    expect tab.texts(square(number, " .lost"))
      == if day.lost.is_empty() { [] } else { ["{day.lost.size}"] }
    if day.has_star { stars += 1 }
  }

  expect tab.texts(css(".score")) == [if stars == 1 { "1 star" } else { "{stars} stars" }]
}
