// Acts out the day that's being shown, one step at a time.
import ./frames { Beat }
import ./game
import ./terms { Term }
import ./tricks { Step }

const opening_length = 900ms
const step_length = 2200ms

// An earlier day that has been picked from the calendar.
var looking_back: Int? = none

pub live day = game.year.days.get(@looking_back else game.today.number) else game.today
pub live term = Term.of(@day.number)
pub live growths = game.year.growths_by(@day.number)

// The beat is kept with the plan that it belongs to, since the day can change under it.
var cursor: (List<Step>, Beat) = ([], :opening)

pub live beat: Beat = if game.pass_night.running {
  :night
} else if @cursor.0 == @day.steps() {
  @cursor.1
} else {
  :opening
}

pub fn show(number: Int) { @looking_back = number }

// The calendar follows the report, so a term is shown by opening its latest one.
pub fn show_term(wanted: Term) { show(min(wanted.last_day(), game.today.number)) }

task return_to_today {
  restart on game.today.number, game.pass_night.running

  @looking_back = none
}

task play_each_new_day {
  restart on @day

  play()
}

pub action play() {
  restart if running

  steps = copy @day.steps()
  @cursor = (steps, :opening)
  await sleep(opening_length)
  for index in 0..steps.size {
    @cursor = (steps, :step(index))
    await sleep(step_length)
  }

  @cursor = (steps, :closing)
}

pub fn pause_at(wanted: Beat) {
  play.stop()
  @cursor = (@day.steps(), wanted)
}
