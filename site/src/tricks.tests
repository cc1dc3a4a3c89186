fn step(trick: Trick, hour: Hour, place: Place = :classroom, person: Person = :first_year) -> Step {
  Step { trick, person, place, hour }
}

const schemes: List<List<Trick>> = [
  [:enlarge_newt],
  [:bounce_off_mirror],
  [:grow_pumpkin, :serve_pumpkin],
  [:shrink_ruler, :measure_newt],
  [:disguise_newt, :enlarge_teapot, :unmask_newt],
  [:shrink_newt, :restore_newt, :overdo_undo],
]

test "each of the six schemes enlarges the newt, but not before its last step" {
  for tricks in schemes {
    plan = List.filled_by(tricks.size, i => step(tricks[i], Hour.all[i]))
    expect enlarges_newt(plan, :classroom)
    expect not enlarges_newt(plan[..plan.size - 1], :classroom)
    expect not enlarges_newt(plan[1..], :classroom)
  }
}

test "the newt has to be in the room" {
  expect not enlarges_newt([step(:enlarge_newt, :dawn, :tower)], :classroom)
  expect enlarges_newt(
    [step(:move_newt, :midnight, :tower), step(:enlarge_newt, :dawn, :tower)],
    :classroom,
  )
}

test "the newt is in the room where it starts the day" {
  expect enlarges_newt([step(:enlarge_newt, :dawn, :kitchen)], :kitchen)
  expect not enlarges_newt([step(:enlarge_newt, :dawn, :classroom)], :kitchen)
}

test "a pumpkin can be grown in another room" {
  expect enlarges_newt(
    [step(:grow_pumpkin, :dawn, :greenhouse), step(:serve_pumpkin, :noon)],
    :classroom,
  )
}

test "while the newt is a teapot, it can only be summoned as one" {
  disguise = step(:disguise_newt, :dawn)
  expect outcome([disguise, step(:move_newt, :noon, :tower)], :classroom) is none
  expect outcome([disguise, step(:move_teapot, :noon, :tower)], :classroom)?.newt_place == :tower
  expect outcome([step(:move_teapot, :noon, :tower)], :classroom) is none
}

test "the wand casts one spell an hour, until the clock is turned back" {
  grow = step(:grow_pumpkin, :teatime)
  expect outcome([grow, step(:serve_pumpkin, :teatime)], :classroom) is none
  expect outcome([grow, step(:serve_pumpkin, :midnight)], :classroom) is none
  expect enlarges_newt(
    [grow, step(:turn_back_clock, :dusk), step(:serve_pumpkin, :midnight)],
    :classroom,
  )
}

test "it takes the mortarboard to count as a teacher" {
  as_teacher = step(:enlarge_newt, :noon, person: :teacher)
  expect outcome([as_teacher], :classroom) is none
  expect enlarges_newt([step(:wear_mortarboard, :dawn), as_teacher], :classroom)
}

test "a step isn't known until its person, spell and object have all come" {
  expect step(:enlarge_newt, :dawn).is_known(0)
  for (late, day) in [
    (step(:bounce_off_mirror, :dawn), 5),
    (step(:shrink_newt, :dawn), 7),
    (step(:enlarge_newt, :dawn, person: :ghost), 11),
  ] {
    expect late.is_known(day) and not late.is_known(day - 1)
  }
}

// Rules catch a trick by these two words, and the proofs can't tell if they're the wrong ones.
test "each trick counts as the spell and the object that its story tells of" {
  expect Trick.all.map(trick => "{trick.name}: {trick.spell.name} {trick.thing.name}") == [
    "enlarge_newt: enlarge newt",
    "bounce_off_mirror: enlarge mirror",
    "grow_pumpkin: enlarge pumpkin",
    "serve_pumpkin: summon pumpkin",
    "shrink_ruler: shrink ruler",
    "measure_newt: summon ruler",
    "disguise_newt: transform newt",
    "enlarge_teapot: enlarge teapot",
    "unmask_newt: undo teapot",
    "shrink_newt: shrink newt",
    "restore_newt: undo newt",
    "overdo_undo: undo newt",
    "move_newt: summon newt",
    "move_teapot: summon teapot",
    "wear_mortarboard: summon mortarboard",
    "turn_back_clock: undo clock",
  ]
}

test "only the pumpkin and the ruler can be prepared away from the newt" {
  stages = [
    Stage.not_begun,
    :big_pumpkin,
    :teapot,
    :big_teapot,
    :small_ruler,
    :small_newt,
    :restored_newt,
  ]
  from_afar = Trick.all.filter(trick => stages.any(stage => {
    next = Situation { stage, newt_place: :classroom }.after(step(trick, :noon, :tower))
      else return false
    next.stage != stage
  }))

  expect from_afar == [:grow_pumpkin, :shrink_ruler]
}

test "two schemes can't be mixed" {
  for first in Trick.all {
    for second in Trick.all {
      for third in Trick.all {
        tricks = [first, second, third]
        if enlarges_newt(
          List.filled_by(3, i => step(tricks[i], Hour.all[i], person: :prefect)),
          :classroom,
        ) {
          errands = [Trick.move_newt, :move_teapot, :wear_mortarboard, :turn_back_clock]
          expect schemes.has(tricks.filter(trick => not errands.has(trick)))
        }
      }
    }
  }
}

test "a step's act has its own five words" (cast: Step) {
  act = cast.act()
  expect (act.person, act.place, act.hour) == (cast.person, cast.place, cast.hour)
  expect (act.spell, act.thing) == (cast.trick.spell, cast.trick.thing)
}
