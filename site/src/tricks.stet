// How magic works: the tricks that the pupils know, and what each one does. The rulebook has no say
// here.
import ./words { Act, Hour, Person, Place, Spell, Thing }

// How far the pupils have got. They follow one scheme at a time.
pub type Stage =
  | not_begun
  | big_pumpkin
  | teapot
  | big_teapot
  | small_ruler
  | small_newt
  | restored_newt
  | bigger_newt

pub fn Stage.is_teapot(self) -> Bool { self is :teapot | :big_teapot }

pub type Effect =
  | anywhere(from: Stage, to: Stage)
  | beside_newt(from: Stage, to: Stage)
  | moves_newt(is_teapot: Bool)
  | makes_teacher
  | restarts_day

// A trick is left to its `expert`, in its `haunt`, unless a rule is in the way.
pub table Trick | spell: Spell | thing: Thing | effect: Effect | expert: Person = :first_year
    | haunt: Place = :classroom {
  enlarge_newt      | :enlarge   | :newt        | :beside_newt(:not_begun, :bigger_newt)
  bounce_off_mirror | :enlarge   | :mirror      | :beside_newt(:not_begun, :bigger_newt)   | :prefect
  grow_pumpkin      | :enlarge   | :pumpkin     | :anywhere(:not_begun, :big_pumpkin)      | :prefect | :greenhouse
  serve_pumpkin     | :summon    | :pumpkin     | :beside_newt(:big_pumpkin, :bigger_newt)
  shrink_ruler      | :shrink    | :ruler       | :anywhere(:not_begun, :small_ruler)      | _        | :library
  measure_newt      | :summon    | :ruler       | :beside_newt(:small_ruler, :bigger_newt) | :prefect
  disguise_newt     | :transform | :newt        | :beside_newt(:not_begun, :teapot)
  enlarge_teapot    | :enlarge   | :teapot      | :beside_newt(:teapot, :big_teapot)       | :prefect
  unmask_newt       | :undo      | :teapot      | :beside_newt(:big_teapot, :bigger_newt)
  shrink_newt       | :shrink    | :newt        | :beside_newt(:not_begun, :small_newt)    | :prefect
  restore_newt      | :undo      | :newt        | :beside_newt(:small_newt, :restored_newt)
  overdo_undo       | :undo      | :newt        | :beside_newt(:restored_newt, :bigger_newt)
  move_newt         | :summon    | :newt        | :moves_newt(false)                       | :prefect | :kitchen
  move_teapot       | :summon    | :teapot      | :moves_newt(true)                        | _        | :kitchen
  wear_mortarboard  | :summon    | :mortarboard | :makes_teacher                           | _        | :library
  turn_back_clock   | :undo      | :clock       | :restarts_day                            | :ghost   | :tower
}

pub data Step { trick: Trick, person: Person, place: Place, hour: Hour }

pub fn Step.act(self) -> Act {
  Act { person: @person, spell: @trick.spell, thing: @trick.thing, place: @place, hour: @hour }
}

// Whether all of the step's words have come to the school by this day.
pub fn Step.is_known(self, day: Int) -> Bool {
  @person.first_day <= day and @trick.spell.first_day <= day and @trick.thing.first_day <= day
}

// The defaults are how each day begins. The pupils share one wand, which takes until the next hour
// to cool down.
pub data Situation {
  stage: Stage = :not_begun,
  newt_place: Place,
  wand_last_used: Hour? = none,
  has_mortarboard: Bool = false,
}

// The situation after a step, or none if the step wouldn't work.
pub fn Situation.after(self, step: Step) -> Situation? {
  claim if result is some(next) {
    is_what_it_seems(step.act(), self) and does_only_what_it_says(step.act(), self, next)
  }

  if @wand_last_used is some(hour) and Int(step.hour) <= Int(hour) { return none }

  // No real teacher will help, so the only one on offer is a pupil in the mortarboard.
  if step.person == :teacher and not @has_mortarboard { return none }

  // That pupil is the gang's only first-year, and no trick takes it off her.
  if step.person == :first_year and @has_mortarboard { return none }

  var next = Situation { ..self, wand_last_used: step.hour }
  match step.trick.effect {
    :anywhere(from, to) if @stage == from => next.stage = to
    :beside_newt(from, to) if @stage == from and step.place == @newt_place => next.stage = to
    :moves_newt(is_teapot) if @stage.is_teapot() == is_teapot => next.newt_place = step.place
    :makes_teacher => next.has_mortarboard = true
    :restarts_day => next.wand_last_used = none
    else => return none
  }

  next
}

// Rules see what a thing is at the time, so a step can't get past one under the wrong name.
spec fn is_what_it_seems(act: Act, now: Situation) -> Bool {
  is_teapot = now.stage is :teapot | :big_teapot
  (if act.thing == :newt { not is_teapot })
    and (if act.thing == :teapot { is_teapot })
    and (if act.person == :teacher { now.has_mortarboard })
    and (if act.person == :first_year { not now.has_mortarboard })
}

spec fn summons_newt(act: Act) -> Bool { act.spell == :summon and act.thing is :newt | :teapot }

// Whatever the table of tricks says, nothing happens that the report's words don't account for.
spec fn does_only_what_it_says(act: Act, now: Situation, next: Situation) -> Bool {
  summons_mortarboard = act.spell == :summon and act.thing == :mortarboard
  (had_grown, has_grown) = (now.stage == :bigger_newt, next.stage == :bigger_newt)
  next.newt_place == (if summons_newt(act) { act.place } else { now.newt_place })
    and next.has_mortarboard == (now.has_mortarboard or summons_mortarboard)
    and (has_grown == had_grown or (has_grown and act.place == now.newt_place))
}

// A step that's wrongly refused could make a day quiet that shouldn't be. So a trick that works for
// somebody works for anyone who's about, at any hour when the wand is cool.
pub proof fn anyone_can_cast_it(now: Situation, step: Step, person: Person, hour: Hour) {
  require now.after(step) is not none
  require person != (if now.has_mortarboard { Person.first_year } else { Person.teacher })
  require if now.wand_last_used is some(used) { Int(used) < Int(hour) }
  claim now.after(Step { ..step, person, hour }) is not none
}

// Nor is any room special. A trick that works somewhere works beside the newt, wherever that is,
// and one that works away from the newt works in every room.
pub proof fn any_room_will_do(now: Situation, step: Step, newt_place: Place, place: Place) {
  require now.after(step) is not none
  require place == newt_place or step.place != now.newt_place
  claim Situation { ..now, newt_place }.after(Step { ..step, place }) is not none
}

spec fn undoes_clock(step: Step) -> Bool {
  step.trick.spell == :undo and step.trick.thing == :clock
}

// Where a plan ends up if the newt starts in `room`, or none if one of its steps wouldn't work.
pub fn outcome(plan: [Step], room: Place) -> Situation? {
  // There's one spell to an hour, and only undoing the clock starts the hours again.
  claim if result is not none {
    every later in 1..plan.size {
      Int(plan[later - 1].hour) < Int(plan[later].hour) or undoes_clock(plan[later - 1])
    }
  }

  claim if result is some(situation) and plan.last() is some(step) and not undoes_clock(step) {
    situation.wand_last_used == step.hour
  }

  // The newt is where it started until it's summoned.
  claim if result is some(situation) and not plan.any(step => summons_newt(step.act())) {
    situation.newt_place == room
  }

  last = plan.last() else return Situation { newt_place: room }
  (try outcome(plan[..plan.size - 1], room)).after(last)
}

pub fn enlarges_newt(plan: [Step], room: Place) -> Bool {
  outcome(plan, room)?.stage == :bigger_newt
}
