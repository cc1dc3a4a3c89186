// The year that the page shows, and the three things that change it: a night, Try again and Start
// again. The days are worked out from the saved decisions, so no saved text can make the page show
// a day that breaks the rules.
import ./catching_up { catch_up, catch_up_from }
import ./saved_desk
import ./saved_year
import ./saves { Papers }
import ./terms { Term }
import ./year { Decision, Year }

const night_length = 1200ms

// A decision is saved as soon as it's made, but the day that it leads to isn't shown until morning.
var before_tonight: List<Decision> = []
pub live decisions = if pass_night.running { @before_tonight } else { saved_year.decisions }

pub live year = Year.replay(@decisions)
pub live today = @year.today()

pub live term = Term.of(@today.number)
pub live is_end_of_term = @today.number == @term.last_day()

// The decision is the one that this tab showed, whatever catching up finds on the desk.
pub action pass_night(decision: Decision) {
  skip if running

  seen = copy saved_year.decisions
  @before_tonight = seen
  if catch_up() is :moved_on { return }
  saved_year.record(seen, decision)
  await sleep(night_length)
}

// `seen` is the year as it was when the player was asked. This tab may have heard of another since.
pub fn try_again(seen: [Decision], day: Int) {
  if catch_up_from(seen) is :moved_on { return }
  if saved_year.go_back(seen, day) is some(that_evening) { saved_desk.put(that_evening) }
}

pub fn start_again() {
  pass_night.stop()
  saved_year.clear()
  saved_desk.put(Papers {})
}
