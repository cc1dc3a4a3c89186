fn step(trick: Trick, hour: Hour, place: Place = :classroom, person: Person = :first_year) -> Step {
  Step { trick, person, place, hour }
}

test "each of the six schemes enlarges the newt, but not before its last step" {
  schemes: List<List<Trick>> = [
    [:enlarge_newt],
    [:bounce_off_mirror],
    [:grow_pumpkin, :serve_pumpkin],
    [:shrink_ruler, :measure_newt],
    [:disguise_newt, :enlarge_teapot, :unmask_newt],
    [:shrink_newt, :restore_newt, :overdo_undo],
  ]

  for tricks in schemes {
    plan = List.filled_by(tricks.size, i => step(tricks[i], Hour.all[i]))
    expect enlarges_newt(plan)
    expect not enlarges_newt(plan[..plan.size - 1])
    expect not enlarges_newt(plan[1..])
  }
}

test "the newt has to be in the room" {
  expect not enlarges_newt([step(:enlarge_newt, :dawn, :tower)])
  expect enlarges_newt([step(:move_newt, :midnight, :tower), step(:enlarge_newt, :dawn, :tower)])
}

test "a pumpkin can be grown in another room" {
  expect enlarges_newt([step(:grow_pumpkin, :dawn, :greenhouse), step(:serve_pumpkin, :noon)])
}

test "while the newt is a teapot, it can only be summoned as one" {
  disguise = step(:disguise_newt, :dawn)
  expect outcome([disguise, step(:move_newt, :noon, :tower)]) is none
  expect outcome([disguise, step(:move_teapot, :noon, :tower)])?.newt_place == :tower
  expect outcome([step(:move_teapot, :noon, :tower)]) is none
}

test "the wand casts one spell an hour, until the clock is turned back" {
  grow = step(:grow_pumpkin, :teatime)
  expect outcome([grow, step(:serve_pumpkin, :teatime)]) is none
  expect outcome([grow, step(:serve_pumpkin, :midnight)]) is none
  expect enlarges_newt([grow, step(:turn_back_clock, :dusk), step(:serve_pumpkin, :midnight)])
}

test "it takes the mortarboard to count as a teacher" {
  as_teacher = step(:enlarge_newt, :noon, person: :teacher)
  expect outcome([as_teacher]) is none
  expect enlarges_newt([step(:wear_mortarboard, :dawn), as_teacher])
}

test "a step isn't known until its person, spell and object have all come" {
  expect step(:enlarge_newt, :dawn).is_known(0)
  for (late, day) in [
    (step(:bounce_off_mirror, :dawn), 5),
    (step(:shrink_newt, :dawn), 7),
    (step(:enlarge_newt, :dawn, person: :ghost), 11),
  ] {
    expect late.is_known(day) and not late.is_known(day - 1)
  }
}
