// The prose of the incident reports and the announcements.
import ./day { Day }
import ./moves { Change, Move, moves_on }
import ./tricks { Step, Trick }
import ./words { Person }

pub data NewtSize { comparison: Str, remark: Str }

fn size(comparison: Str, remark: Str) -> NewtSize { NewtSize { comparison, remark } }

// The newt's size after each time that it has grown. It can grow once on every day of term.
pub const newt_sizes = [
  size("a newt", "Nobody remembers this."),
  size("a sofa", "Two parents have sat on it."),
  size("a grand piano", "The music teacher has asked for it to be tuned."),
  size("a rhinoceros", "Its tank is now worn as a hat."),
  size("an ice cream van", "A line has formed."),
  size("a woolly mammoth", "The caretaker wishes it noted that he has one mop."),
  size("a killer whale", "It remains very gentle, and slightly damp."),
  size("a school bus", "Several day pupils came in on it."),
  size("a small cottage", "It has started to receive mail."),
  size("a railway carriage", "Its front end now gets to lessons before its back end."),
  size("a tennis court", "The council says that it needs planning permission."),
  size("a blue whale", "It has weather."),
  size("a minor cathedral", "Visitors are asked not to photograph the tail."),
  size("the school", "Legally, the school may now be the newt’s class pet."),
]

pub fn headline(day: Day, growths: Int) -> Text {
  claim (result == "A quiet day") == day.is_quiet()

  if day.is_quiet() { return "A quiet day" }
  "The newt is now the size of {newt_sizes[growths].comparison}"
}

const quiet_scenes = [
  "The newt slept.",
  "Mina Quibble has asked to borrow a bigger dictionary.",
  "Somebody was seen doing homework.",
  "Barnaby Pettifog stared at the notice board for three hours, and then went to bed.",
  "The staff find it unnerving.",
]

pub fn summary(day: Day, growths: Int) -> Text {
  size_now = newt_sizes[growths]
  if not day.is_quiet() { return size_now.remark }

  scene = quiet_scenes[day.number % quiet_scenes.size]
  "The pupils searched all night and found no plan. {scene} The newt is still the size of {size_now.comparison}."
}

pub table culprit(person: Person) -> Str {
  :first_year or :teacher => "Mina Quibble"
  :prefect                => "Barnaby Pettifog"
  :ghost                  => "Sir Ambrose"
}

// What a step did. A trick is told in turns, so that two days running don't read the same.
pub fn consequence(step: Step, day: Int) -> Text {
  ways = tellings(step.trick)
  ways[day % ways.size]
}

table tellings(trick: Trick) -> List<Text> {
  :enlarge_newt      => ["It worked.", "The newt, which had been expecting this, shut its eyes.", "There was a noise like a wet balloon."]
  :bounce_off_mirror => ["The spell bounced. The newt happened to be standing where it bounced to.", "The reflection grew, and the newt felt obliged to keep up."]
  :grow_pumpkin      => ["This was described as an interest in vegetables.", "It was said to be for a project."]
  :serve_pumpkin     => ["The newt ate it. Nobody had told it to.", "It was left unattended next to the newt, briefly."]
  :shrink_ruler      => ["It’s the school’s only ruler, so every inch is now shorter.", "It still says twelve inches, and who is to argue?"]
  :measure_newt      => ["The newt measured much bigger, and was too polite to contradict the figures.", "The newt was measured, and grew to match its paperwork."]
  :disguise_newt     => ["It became a teapot, and so stopped being a newt.", "There was now no newt in the room, only a teapot that blinked."]
  :enlarge_teapot    => ["A large number of people were said to want tea.", "The teapot was heard to sigh."]
  :unmask_newt       => ["It turned out to have been the newt, and kept the size.", "To everyone’s astonishment, it was the newt."]
  :shrink_newt       => ["The staff were touched by this change of heart.", "This was offered as an apology."]
  :restore_newt      => ["The shrinking was regretted, and put right.", "That put it back exactly as it was."]
  :overdo_undo       => ["The shrinking was undone a second time, to be safe.", "Nobody could remember whether it had been undone already. It had."]
  :move_newt         => ["It was felt to need a change of scene.", "It was a squeeze.", "The door will be replaced."]
  :move_teapot       => ["It arrived dripping, and looked around.", "It’s normal to fetch a teapot."]
  :wear_mortarboard  => ["It landed on Mina Quibble. By the school charter, whoever wears it is a teacher."]
  :turn_back_clock   => ["The day officially began again.", "It was now earlier, and the wand had never been used."]
}

// What comes to the school in autumn. The desk has the `news` on the evening before, and the
// handbook may say that a rule was written in dread of the `newcomer`.
pub table Arrival | day: Int | newcomer: Str             | news: Str {
  mirror          | 5        | "the mirror"              | "A mirror is being delivered, for Dueling. Spells bounce off it."
  ruler           | 7        | "Shrink and the ruler"    | "Fractions begins, so everyone will learn to Shrink. The school has bought a ruler."
  mortarboard     | 9        | "the mortarboard"         | "The founder’s mortarboard has been found, for Deportment. Whoever wears it is a teacher."
  clock           | 11       | "the clock and the ghost" | "History begins, with the school clock and Sir Ambrose, a ghost. Undoing the clock starts the day again."
}

pub fn arrival_on(day: Int) -> Arrival? { Arrival.all.first_where(arrival => arrival.day == day) }

// The things that are announced on the evening before a day, as they're dreaded.
pub fn dreads(day: Int) -> List<Text> {
  if arrival_on(day) is some(arrival) { return [arrival.newcomer] }
  moves_on(day).map(move => "{mover(move.change, "the newt")}’s move to {destination(move.change)}")
}

pub fn announcement(move: Move) -> Text {
  "{mover(move.change, "The newt")} moves to {destination(move.change)}, {reason(move)}."
}

fn mover(change: Change, the_newt: Str) -> Text {
  match change {
    :newt(_) => the_newt
    :room(lesson, _) | :hour(lesson, _) => lesson.title
  }
}

fn destination(change: Change) -> Text {
  match change {
    :newt(place) | :room(_, place) => "the {place.name}"
    :hour(_, hour) => hour.name
  }
}

table reason(move: Move) -> Str {
  :newt_to_kitchen           => "as the classroom floor needs a rest"
  :dueling_to_greenhouse     => "since nobody can duel in a whisper"
  :deportment_to_noon        => "because the jelly is getting eaten at teatime"
  :cookery_to_greenhouse     => "as Mrs. Dollop won’t cook while the newt is watching"
  :transformation_to_library => "where several of last week’s pupils are still shelved"
  :astronomy_to_dusk         => "as Dr. Vesper turns out to be afraid of the dark"
  :newt_to_library           => "having finished everything in the larder"
  :transformation_to_teatime => "when a spare teapot will be of some use"
  :history_to_dawn           => "since Dr. Yore likes to begin at the beginning"
  :deportment_to_dusk        => "when slouching is harder to see"
  :dueling_to_tower          => "as the greenhouse has run out of glass"
  :fractions_to_kitchen      => "to be nearer the pies"
  :newt_to_greenhouse        => "because it has made the books damp"
  :gardening_to_dusk         => "so that the pumpkins can’t see what’s moved in"
}
