// What moves in spring and summer, and so where and when everything is on any day of the year.
import ./lessons { Lesson }
import ./terms { Term }
import ./words { Hour, Place }

pub type Change = newt(Place) | room(Lesson, Place) | hour(Lesson, Hour)

// The moves are in the order in which they come.
pub table Move              | term: Term | day_of_term: Int | change: Change {
  newt_to_kitchen           | :spring    | 1                | :newt(:kitchen)
  dueling_to_greenhouse     | :spring    | 1                | :room(:dueling, :greenhouse)
  deportment_to_noon        | :spring    | 4                | :hour(:deportment, :noon)
  cookery_to_greenhouse     | :spring    | 7                | :room(:cookery, :greenhouse)
  transformation_to_library | :spring    | 7                | :room(:transformation, :library)
  astronomy_to_dusk         | :spring    | 10               | :hour(:astronomy, :dusk)
  newt_to_library           | :summer    | 1                | :newt(:library)
  transformation_to_teatime | :summer    | 1                | :hour(:transformation, :teatime)
  history_to_dawn           | :summer    | 4                | :hour(:history, :dawn)
  deportment_to_dusk        | :summer    | 4                | :hour(:deportment, :dusk)
  dueling_to_tower          | :summer    | 7                | :room(:dueling, :tower)
  fractions_to_kitchen      | :summer    | 7                | :room(:fractions, :kitchen)
  newt_to_greenhouse        | :summer    | 10               | :newt(:greenhouse)
  gardening_to_dusk         | :summer    | 10               | :hour(:gardening, :dusk)
}

fn Move.day(self) -> Int { @term.day(@day_of_term) }

pub fn moves_on(day: Int) -> List<Move> { Move.all.filter(move => move.day() == day) }

// Where the newt starts a day.
pub fn newt_room(day: Int) -> Place {
  var room = Place.classroom
  for move in Move.all {
    if move.day() <= day and move.change is :newt(place) { room = place }
  }

  room
}

// Where and when a lesson is held.
pub data Setting { place: Place, hour: Hour }

pub fn setting(lesson: Lesson, day: Int) -> Setting {
  var now = Setting { place: lesson.autumn_place, hour: lesson.autumn_hour }
  for move in Move.all {
    if move.day() > day { continue }
    match move.change {
      :room(moved, place) if moved == lesson => now.place = place
      :hour(moved, hour) if moved == lesson => now.hour = hour
      else => {}
    }
  }

  now
}

// A game that was saved when autumn was the only term still has the same days.
pub proof fn nothing_moves_in_autumn(lesson: Lesson, day: Int) {
  require day <= 12
  claim newt_room(day) == :classroom
  claim setting(lesson, day) == Setting { place: lesson.autumn_place, hour: lesson.autumn_hour }
}

// The head teacher is never caught out by a move that wasn't among those announced.
pub proof fn nothing_moves_unannounced(lesson: Lesson, day: Int) {
  require day >= 1

  spec before = setting(lesson, day - 1)
  spec now = setting(lesson, day)
  claim newt_room(day) == newt_room(day - 1) or is_announced(:newt(newt_room(day)), day)
  claim now.place == before.place or is_announced(:room(lesson, now.place), day)
  claim now.hour == before.hour or is_announced(:hour(lesson, now.hour), day)
}

spec fn is_announced(change: Change, day: Int) -> Bool {
  moves_on(day).any(move => move.change == change)
}

// Nor by an announcement that comes to nothing.
pub proof fn announced_moves_happen(move: Move, day: Int) {
  require moves_on(day).has(move)
  claim match move.change {
    :newt(place) => newt_room(day) == place
    :room(lesson, place) => setting(lesson, day).place == place
    :hour(lesson, hour) => setting(lesson, day).hour == hour
  }
}
