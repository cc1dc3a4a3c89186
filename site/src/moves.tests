// What's different on a day from the day before.
fn differences(day: Int) -> List<Text> {
  var found = List<Text>()
  if newt_room(day) != newt_room(day - 1) { found.push("Newt to {newt_room(day).name}") }
  for lesson in Lesson.all {
    (before, now) = (setting(lesson, day - 1), setting(lesson, day))
    if now.place != before.place { found.push("{lesson.title} to {now.place.name}") }
    if now.hour != before.hour { found.push("{lesson.title} to {now.hour.name}") }
  }

  found
}

test "things move on these days, and stay where they are on all the others" {
  var lines = List<Text>()
  for term in Term.all {
    for number in 1..=12 {
      moved = differences(term.day(number))
      if not moved.is_empty() { lines.push("{term.label} {number}: {moved.join(", ")}") }
    }
  }

  expect lines == [
    "Spring 1: Newt to kitchen, Dueling to greenhouse",
    "Spring 4: Deportment to noon",
    "Spring 7: Cookery to greenhouse, Transformation to library",
    "Spring 10: Astronomy to dusk",
    "Summer 1: Newt to library, Transformation to teatime",
    "Summer 4: History to dawn, Deportment to dusk",
    "Summer 7: Fractions to kitchen, Dueling to tower",
    "Summer 10: Newt to greenhouse, Gardening to dusk",
  ]
}
