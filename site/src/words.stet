// The five kinds of word that the school's rules are made of. A word's `first_day` is the day of
// autumn on which it comes to the school.
import json { Json }

pub table Person | label: Str   | phrase: Str | first_day: Int = 0 {
  first_year     | "First-year" | "a first-year"
  prefect        | "Prefect"    | "a prefect"
  teacher        | "Teacher"    | "a teacher"
  ghost          | "Ghost"      | "a ghost"   | 11
}

// A spell's name is also its verb.
pub table Spell | label: Str | first_day: Int = 0 {
  enlarge       | "Enlarge"
  summon        | "Summon"
  transform     | "Transform"
  undo          | "Undo"
  shrink        | "Shrink"   | 7
}

pub table Thing | label: Str    | first_day: Int = 0 {
  newt          | "Newt"
  teapot        | "Teapot"
  pumpkin       | "Pumpkin"
  mirror        | "Mirror"      | 5
  ruler         | "Ruler"       | 7
  mortarboard   | "Mortarboard" | 9
  clock         | "Clock"       | 11
}

pub table Place | label: Str {
  classroom     | "Classroom"
  library       | "Library"
  kitchen       | "Kitchen"
  greenhouse    | "Greenhouse"
  tower         | "Tower"
}

// The hours are in the order in which they come, so a day begins at midnight.
pub table Hour | label: Str {
  midnight     | "Midnight"
  dawn         | "Dawn"
  noon         | "Noon"
  teatime      | "Teatime"
  dusk         | "Dusk"
}

// One casting of a spell, as the rulebook sees it. Lessons and loopholes are both made of these.
pub data Act { person: Person, spell: Spell, thing: Thing, place: Place, hour: Hour }

pub Person is Json
pub Spell is Json
pub Thing is Json
pub Place is Json
pub Hour is Json
