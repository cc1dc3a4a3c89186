// The timetable, and which of its lessons a rulebook cancels.
import ./moves { Setting, setting }
import ./rules { Clause, Rulebook }
import ./words { Act, Hour, Person, Place, Spell, Thing }

// Lessons that are at the same hour are listed in this order.
pub table Lesson | title: Str | autumn_hour: Hour | autumn_place: Place | teacher: Str
    | first_day: Int = 0 {
  astronomy      | "Astronomy"      | :midnight | :tower      | "Dr. Vesper"
  cookery        | "Cookery"        | :dawn     | :kitchen    | "Mrs. Dollop"
  fractions      | "Fractions"      | :dawn     | :classroom  | "Mr. Halfpenny" | 7
  transformation | "Transformation" | :noon     | :classroom  | "Professor Otherwise"
  dueling        | "Dueling"        | :noon     | :library    | "Major Flinch"  | 5
  history        | "History"        | :noon     | :tower      | "Dr. Yore"      | 11
  gardening      | "Gardening"      | :teatime  | :greenhouse | "Miss Mulch"
  deportment     | "Deportment"     | :teatime  | :kitchen    | "Madame Plumb"  | 9
  literature     | "Literature"     | :dusk     | :library    | "Mr. Folio"
}

// A spell that has to be cast in a lesson. `purpose` finishes a sentence that begins with the
// spell.
pub data Need { person: Person, spell: Spell, thing: Thing, purpose: Str }

fn need(person: Person, spell: Spell, thing: Thing, purpose: Str) -> Need {
  Need { person, spell, thing, purpose }
}

pub fn Lesson.needs(self) -> List<Need> {
  match self {
    :astronomy => [
      need(:first_year, :summon, :newt, "to stand on"),
      need(:prefect, :summon, :teapot, "against the cold"),
    ]
    :cookery => [
      need(:first_year, :summon, :pumpkin, "for the porridge"),
      need(:prefect, :enlarge, :teapot, "to serve two hundred"),
    ]
    :fractions => [
      need(:teacher, :shrink, :newt, "by three quarters"),
      need(:first_year, :summon, :ruler, "to check"),
      need(:teacher, :shrink, :ruler, "to make the answer right"),
      need(:teacher, :undo, :newt, "before the bell"),
    ]
    :transformation => [
      need(:prefect, :transform, :newt, "into a teapot"),
      need(:teacher, :undo, :teapot, "before anyone pours"),
    ]
    :dueling => [
      need(:first_year, :summon, :mirror, "as a worthy opponent"),
      need(:prefect, :enlarge, :mirror, "to hide behind"),
    ]
    :history => [
      need(:first_year, :summon, :clock, "as a primary source"),
      need(:ghost, :undo, :clock, "to show how it really was"),
    ]
    :gardening => [
      need(:first_year, :enlarge, :pumpkin, "for the county show"),
      need(:teacher, :summon, :teapot, "to water it"),
    ]
    :deportment => [
      need(:prefect, :summon, :mortarboard, "to balance a jelly on"),
      need(:teacher, :enlarge, :mortarboard, "to catch the jelly"),
    ]
    :literature => [
      need(:first_year, :transform, :pumpkin, "into a coach"),
      need(:teacher, :undo, :pumpkin, "to get the class back"),
    ]
  }
}

pub fn Lesson.act(self, need: Need, day: Int) -> Act {
  // Wherever it has moved to, a lesson needs the same spells.
  claim (result.person, result.spell, result.thing) == (need.person, need.spell, need.thing)
  claim Setting { place: result.place, hour: result.hour } == setting(self, day)

  Setting { place, hour } = setting(self, day)
  Act { person: need.person, spell: need.spell, thing: need.thing, place, hour }
}

pub fn Lesson.acts(self, day: Int) -> List<Act> { @needs().map(need => @act(need, day)) }

pub fn timetable(day: Int) -> List<Lesson> {
  claim every lesson: Lesson { result.has(lesson) == (lesson.first_day <= day) }
  claim every later in 1..result.size {
    Int(setting(result[later - 1], day).hour) <= Int(setting(result[later], day).hour)
  }

  started = Lesson.all.filter(lesson => lesson.first_day <= day)
  prove every lesson: Lesson { started.has(lesson) == (lesson.first_day <= day) }
  started.sorted_by(lesson => Int(setting(lesson, day).hour))
}

pub spec fn can_be_held(lesson: Lesson, book: Rulebook, day: Int) -> Bool {
  every need in lesson.needs() {
    every clause in book.clauses { not clause.rule.forbids(lesson.act(need, day)) }
  }
}

// The lesson needs `act`, which `clause` forbids.
pub data Objection { act: Act, clause: Clause }

pub data Cancellation { key lesson: Lesson, objections: List<Objection> }

// A lesson is canceled only if a named rule forbids something that it needs.
pub spec fn is_justified(cancellation: Cancellation, book: Rulebook, day: Int) -> Bool {
  cancellation.objections.size > 0 and every objection in cancellation.objections {
    book.clauses.has(objection.clause)
      and objection.clause.rule.forbids(objection.act)
      and cancellation.lesson.acts(day).has(objection.act)
  }
}

// Each rule that forbids any of the lesson's needs is named once, lowest number first.
pub spec fn names_every_rule(cancellation: Cancellation, book: Rulebook, day: Int) -> Bool {
  named = cancellation.objections
  is_in_order = every later in 0..named.size {
    every earlier in 0..later { named[earlier].clause.number < named[later].clause.number }
  }

  is_in_order and every clause in book.clauses {
    every act in cancellation.lesson.acts(day) {
      if clause.rule.forbids(act) { named.any(objection => objection.clause == clause) }
    }
  }
}

pub fn Cancellation.blames(self, clause: Clause) -> Bool {
  @objections.any(objection => objection.clause == clause)
}

// One need, and the objections that go with it.
pub data Complaint { act: Act, objections: List<Objection> }

// The objections as the teacher's note gives them.
pub fn Cancellation.complaints(self) -> List<Complaint> {
  // Each need has all of its own objections, in their order, and none is left out.
  claim every complaint in result {
    complaint.objections.size > 0
      and complaint.objections == @objections.filter(it => it.act == complaint.act)
  }

  claim every objection in @objections { result.any(it => it.act == objection.act) }

  // No need is given twice.
  claim every later in 0..result.size {
    every earlier in 0..later { result[earlier].act != result[later].act }
  }

  // The needs come in the order of their first objections.
  claim every at in 0..@objections.size {
    every later in 0..result.size {
      if result[later].act == @objections[at].act {
        every earlier in 0..later { @objections[..at].any(it => it.act == result[earlier].act) }
      }
    }
  }

  var found = List<Complaint>()
  for objection in @objections {
    act = objection.act
    if found.any(it => it.act == act) { continue }
    found.push(Complaint { act, objections: @objections.filter(it => it.act == act) })
  }

  found
}

fn Lesson.cancellation(self, book: Rulebook, day: Int) -> Cancellation? {
  claim if result is some(found) {
    found.lesson == self and is_justified(found, book, day) and names_every_rule(found, book, day)
  }

  claim (result is none) == can_be_held(self, book, day)

  acts = @acts(day)
  var objections = List<Objection>()
  for clause in book.clauses {
    if acts.first_where(act => clause.rule.forbids(act)) is some(act) {
      objections.push(Objection { act, clause })
    }
  }

  if objections.is_empty() { none } else { Cancellation { lesson: self, objections } }
}

pub fn cancellations(book: Rulebook, day: Int) -> List<Cancellation> {
  claim every found in result {
    found.lesson.first_day <= day and is_justified(found, book, day)
  }

  claim every found in result { names_every_rule(found, book, day) }

  // No lesson goes ahead in breach of a rule, and none is canceled twice.
  claim every lesson in timetable(day) {
    result.any(found => found.lesson == lesson) != can_be_held(lesson, book, day)
  }

  claim result.size == timetable(day).count(lesson => not can_be_held(lesson, book, day))

  timetable(day).filter_map(lesson => lesson.cancellation(book, day))
}
