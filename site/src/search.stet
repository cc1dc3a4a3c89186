// The pupils' overnight search for a loophole.
import ./moves { newt_room }
import ./rules { Rulebook }
import ./tricks { Situation, Step, Trick, enlarges_newt, outcome }
import ./words { Hour, Person, Place }

// The pupils only look for a short plan.
pub const max_steps = 7

pub spec fn is_legal(plan: [Step], book: Rulebook, day: Int) -> Bool {
  plan.all(step => step.is_known(day) and book.permits(step.act()))
}

// A plan that gets the pupils their wish without breaking any rule.
pub spec fn is_loophole(plan: [Step], book: Rulebook, day: Int) -> Bool {
  is_legal(plan, book, day) and enlarges_newt(plan, newt_room(day))
}

// No loophole has fewer steps than this.
pub spec fn needs_at_least(size: Int, book: Rulebook, day: Int) -> Bool {
  every plan: List<Step> {
    if is_loophole(plan, book, day) { plan.size >= size }
  }
}

// Situations, each with one plan that leads to it. One is enough, since what can be done next
// doesn't depend on the way there.
type Reached = Map<Situation, List<Step>>

spec fn has_only_legal_plans(reached: Reached, size: Int, book: Rulebook, day: Int) -> Bool {
  every situation, plan in reached {
    plan.size == size and is_legal(plan, book, day) and outcome(plan, newt_room(day)) == situation
  }
}

spec fn misses_nothing(reached: Reached, size: Int, book: Rulebook, day: Int) -> Bool {
  every plan: List<Step> {
    if plan.size == size
        and is_legal(plan, book, day)
        and outcome(plan, newt_room(day)) is some(situation) {
      reached.has(situation)
    }
  }
}

// Returns one of the shortest loopholes, or none if there's no short one.
pub fn find_loophole(book: Rulebook, day: Int) -> List<Step>? {
  claim if result is some(plan) {
    is_loophole(plan, book, day) and plan.size <= max_steps and needs_at_least(plan.size, book, day)
  }

  claim if result is none { needs_at_least(max_steps + 1, book, day) }

  steps = legal_steps(book, day)
  var reached = Reached()
  reached[Situation { newt_place: newt_room(day) }] = []
  for size in 0..max_steps {
    // `reached` has just the situations that this many legal steps can lead to.
    invariant has_only_legal_plans(reached, size, book, day)
      and misses_nothing(reached, size, book, day)

    // No loophole is this short.
    invariant needs_at_least(size + 1, book, day)

    further = one_step_further(reached, steps)

    // A legal plan is a shorter legal plan and then one legal step.
    prove every plan: List<Step> {
      if plan.size == size + 1 and is_legal(plan, book, day) {
        is_legal(plan[..size], book, day) and steps.has(plan[size])
      }
    }

    prove misses_nothing(further, size + 1, book, day)
    prove has_only_legal_plans(further, size + 1, book, day)

    for situation, plan in further {
      if situation.stage == :bigger_newt { return plan }
    }

    reached = further
  }

  none
}

fn one_step_further(reached: Reached, steps: [Step]) -> Reached {
  claim every situation, _ in reached {
    every step in steps {
      if situation.after(step) is some(next) { result.has(next) }
    }
  }

  claim every next, longer in result { extends(longer, next, reached, steps) }

  var further = Reached()
  for situation, plan in reached {
    // Every step has been tried from each situation that's been dealt with.
    invariant every done, _ in reached {
      _rest.has(done) or every step in steps {
        if done.after(step) is some(next) { further.has(next) }
      }
    }

    spec before = further

    for at, step in steps {
      invariant every next, _ in before { further.has(next) }
      invariant every tried in steps[..at] {
        if situation.after(tried) is some(next) { further.has(next) }
      }

      next = situation.after(step) else continue
      if not further.has(next) { further[next] = plan + [step] }
    }
  }

  further
}

// `longer` is one of the plans in `reached` and then one of the steps, which leads to `next`.
spec fn extends(longer: [Step], next: Situation, reached: Reached, steps: [Step]) -> Bool {
  longer.size > 0 and steps.has(longer[longer.size - 1]) and any situation, plan in reached {
    longer[..longer.size - 1] == plan and situation.after(longer[longer.size - 1]) == next
  }
}

fn legal_steps(book: Rulebook, day: Int) -> List<Step> {
  claim every step: Step {
    result.has(step) == (step.is_known(day) and book.permits(step.act()))
  }

  repertoire.steps.filter(step => step.is_known(day) and book.permits(step.act()))
}

// Every step that there is. Of two plans that are equally short, the search keeps the one whose
// steps come first here.
type Repertoire { steps: List<Step> }
  claim every step: Step { @steps.has(step) }

const repertoire = Repertoire()

fn Repertoire.new() -> Repertoire {
  var steps = Trick.all.flat_map(trick => ways_to_do(trick))
  steps.sort_by(step => (step.place != step.trick.haunt, step.person != step.trick.expert))
  Repertoire { steps }
}

fn ways_to_do(trick: Trick) -> List<Step> {
  claim every step: Step {
    if step.trick == trick { result.has(step) }
  }

  Hour.all.flat_map(hour => Place.all.flat_map(place => Person.all.map(person => Step {
    trick,
    person,
    place,
    hour,
  })))
}
