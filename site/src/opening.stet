// How a button takes the player to a part of the page. Each `open_` function has its part shown,
// and then goes there. The memo and the questions are dialogs, which take the focus by themselves.
import ./game
import ./replay

// Each part's view takes its id from here.
pub table Part | id: Literal {
  picture      | "picture"
  report       | "report"
  desk         | "desk"
  handbook     | "handbook"
}

// The handbook takes the desk's place at the end of a term, or when it's asked for. A choice
// between them isn't saved, and lasts for just the evening on which it's made.
var wants_handbook: Bool? = none
pub live shows_handbook = @wants_handbook else game.is_end_of_term

task forget_choice_of_handbook {
  restart on game.decisions

  @wants_handbook = none
}

pub fn open_handbook() {
  @wants_handbook = true
  go_to(:handbook)
}

pub fn open_desk() {
  @wants_handbook = false
  go_to(:desk)
}

pub fn open_report(day: Int) {
  replay.show(day)
  go_to(:report)
}

pub fn open_todays_report() { open_report(game.today.number) }

pub fn open_picture() { go_to(:picture) }

// The focus alone would put a tall part's middle on the screen. Each part's `scroll-margin-top`
// says how much of what's above it stays in sight.
fn go_to(part: Part) {
  claim Window.focus(part.id) called
  claim after Window.focus returned _ { Window.scroll_to(part.id) called }

  Window.focus(part.id)
  Window.scroll_to(part.id)
}

// This opens nothing, since the player is still reading the report, and may want its next step. So
// the focus stays on the step's number, and the page scrolls no further than the picture needs.
pub fn show_step(index: Size) {
  replay.pause_at(:step(index))
  Window.scroll_into_view(Part.picture.id)
}
