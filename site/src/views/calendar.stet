// The days of one term, each of which opens its own report.
import icons { Icon }
import ../day { Day }
import ../game
import ../replay
import ../terms { day_of_term, day_title }

pub view Calendar() {
  <nav class="calendar" aria-label="Days of term">
    for number in replay.term.first_day()..=replay.term.last_day() {
      if game.year.days.get(number) is some(day) {
        <PastDay day={day}/>
      } else {
        <span class="day future">{day_of_term(number)}</span>
      }
    }
  </nav>
}

view PastDay(day: Day) {
  <button
    class="plain day"
    class.star={day.earns_star()}
    class.incident={not day.is_quiet()}
    aria-label={summary(day)}
    data-tip={summary(day)}
    aria-current={day.number == replay.day.number}
    on.click={replay.show(day.number)}
  >
    if day.earns_star() {
      <Icon name={icons.star}/>
    } else if day.is_quiet() {
      <Icon name={icons.moon}/>
    } else {
      <img src="/icon.svg" alt=""/>
    }
    if not day.canceled.is_empty() { <span class="lost">{day.canceled.size}</span> }
  </button>
}

fn summary(day: Day) -> Text {
  if day.number == 0 { return "Before term: the newt grew" }
  if day.earns_star() { return "{day_title(day.number)}: a gold star" }

  newt = if day.is_quiet() { "quiet" } else { "the newt grew" }
  lessons = if day.canceled.is_empty() {
    ""
  } else {
    ", {day.canceled.size.with_noun("lesson", "lessons")} canceled"
  }

  "{day_title(day.number)}: {newt}{lessons}"
}
