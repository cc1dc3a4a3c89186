// Reads the page as a suspicious parent would. The timetable, the rules in force and what they
// forbid are worked out here from plain words. The plan comes from the game's proved search, which
// is given a rulebook that's made here.
import test_tabs { BrowserTab, css }
import ./rules { Rule, Rulebook, Scope }
import ./search { find_loophole }
import ./year { Decision }
import ./tricks { Step }
import ./wording

pub data Class { title: Text, teacher: Text, first_day: Int, needs: List<Text> }

fn class(title: Str, teacher: Str, first_day: Int, setting: Str, needs: [Str]) -> Class {
  Class { title, teacher, first_day, needs: needs.map(need => "{need} {setting}") }
}

pub fn classes_on(day: Int) -> List<Class> {
  [
    class("Astronomy", "Dr. Vesper", 0, "in the tower at midnight", [
      "a first-year to summon the newt",
      "a prefect to summon the teapot",
    ]),
    class("Cookery", "Mrs. Dollop", 0, "in the kitchen at dawn", [
      "a first-year to summon the pumpkin",
      "a prefect to enlarge the teapot",
    ]),
    class("Fractions", "Mr. Halfpenny", 7, "in the classroom at dawn", [
      "a teacher to shrink the newt",
      "a first-year to summon the ruler",
      "a teacher to shrink the ruler",
      "a teacher to undo the newt",
    ]),
    class("Transformation", "Professor Otherwise", 0, "in the classroom at noon", [
      "a prefect to transform the newt",
      "a teacher to undo the teapot",
    ]),
    class("Dueling", "Major Flinch", 5, "in the library at noon", [
      "a first-year to summon the mirror",
      "a prefect to enlarge the mirror",
    ]),
    class("History", "Dr. Yore", 11, "in the tower at noon", [
      "a first-year to summon the clock",
      "a ghost to undo the clock",
    ]),
    class("Gardening", "Miss Mulch", 0, "in the greenhouse at teatime", [
      "a first-year to enlarge the pumpkin",
      "a teacher to summon the teapot",
    ]),
    class("Deportment", "Madame Plumb", 9, "in the kitchen at teatime", [
      "a prefect to summon the mortarboard",
      "a teacher to enlarge the mortarboard",
    ]),
    class("Literature", "Mr. Folio", 0, "in the library at dusk", [
      "a first-year to transform the pumpkin",
      "a teacher to undo the pumpkin",
    ]),
  ].filter(it => it.first_day <= day)
}

fn catches<T>(scope: Scope<T>, text: Str, name: fn(T) -> Text) -> Bool {
  match scope {
    :all => true
    :only(word) => text.contains(name(word))
    :all_but(word) => not text.contains(name(word))
  }
}

// `line` is a sentence from the report that has one word of each kind.
fn forbids(rule: Rule, line: Str) -> Bool {
  text = line.lower_ascii()
  catches(rule.person, text, person => person.label.lower_ascii())
    and catches(rule.spell, text, spell => " {spell.name} ")
    and catches(rule.thing, text, thing => "the {thing.name}")
    and catches(rule.place, text, place => "in the {place.name}")
    and catches(rule.hour, text, hour => "at {hour.name}")
}

fn rules_after(decisions: [Decision]) -> Map<Int, Rule> {
  var in_force = Map<Int, Rule>(), written = 0
  for decision in decisions {
    in_force.retain((number, _) => not decision.repeals.has(number))
    if decision.rule is some(rule) {
      written += 1
      in_force[written] = rule
    }
  }

  in_force
}

// The note that the teacher should write. There's none if the lesson goes ahead.
fn complaint(lesson: Class, in_force: Map<Int, Rule>) -> Text? {
  var note = "{lesson.title}.", last_need: Text? = none
  for number, rule in in_force {
    need = lesson.needs.first_where(it => forbids(rule, it)) else continue
    note += if last_need is none {
      " {lesson.teacher} needs {need}, and Rule {number} forbids it."
    } else if last_need == need {
      " So does Rule {number}."
    } else {
      " {lesson.teacher} also needs {need}, and Rule {number} forbids it."
    }

    last_need = need
  }

  if last_need is none { none } else { note }
}

// What should have happened on the day after some decisions. A quiet day has no steps.
data Expected { in_force: Map<Int, Rule>, steps: List<Step>, lost: List<Class>, has_star: Bool }

fn day_after(decisions: [Decision]) -> Expected {
  in_force = rules_after(decisions)
  var book = Rulebook()
  for _, rule in in_force { book.add(rule) }
  steps = find_loophole(book, decisions.size) else []
  lost = classes_on(decisions.size).filter(lesson => complaint(lesson, in_force) is not none)
  Expected { has_star: steps.is_empty() and lost.is_empty(), in_force, steps, lost }
}

// The report that's open has to be that of the day after these decisions.
pub fn check_report(tab: BrowserTab, decisions: [Decision]) {
  Expected { in_force, steps, lost, has_star } = day_after(decisions)

  deeds = tab.texts(css(".deed"))
  expect deeds.size == steps.size
  for i, step in steps { expect forbids(Rule.against(step.act()), deeds[i]) }
  expect deeds.is_empty() == (tab.texts(css(".report h2")) == ["A quiet day"])
  expect deeds.is_empty() == tab.has_text(css(".summary"), "found no plan")
  for deed in deeds { expect in_force.all((_, rule) => not forbids(rule, deed)) }

  expect tab.texts(css(".cancellations li")) == lost.filter_map(it => complaint(it, in_force))
  expect tab.texts(css(".signs .canceled")).sorted() == lost.map(it => "No {it.title}").sorted()

  award = "A gold star! All {classes_on(decisions.size).size} lessons went ahead, too."
  expect tab.texts(css(".award")) == if has_star { [award] } else { [] }

  if tab.count(css(".report details:not([open])")) > 0 { tab.click(css(".report summary")) }
  expect tab.texts(css(".in-force li"))
    == in_force.map((number, rule) => "Rule {number}. {wording.sentence(rule)}")
}

// The calendar and the score have to agree with every day so far.
pub fn check_stars(tab: BrowserTab, decisions: [Decision]) {
  var stars = 0
  for number in 0..=decisions.size {
    day = day_after(decisions[..number])
    square = ".calendar > :nth-child({number + 1})"
    expect (tab.count(css("{square}.star")) == 1) == day.has_star
    expect (tab.count(css("{square}.incident")) == 0) == day.steps.is_empty()
    expect tab.texts(css("{square} .lost"))
      == if day.lost.is_empty() { [] } else { ["{day.lost.size}"] }
    if day.has_star { stars += 1 }
  }

  expect tab.texts(css(".score")) == [if stars == 1 { "1 star" } else { "{stars} stars" }]
}
