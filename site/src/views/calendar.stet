// One term's stars and days, each of which opens its own report.
import icons { Icon }
import widgets/tabs
import ../day { Day }
import ../game
import ../opening
import ../replay
import ../terms { Term, day_of_term, day_title }

pub view Calendar() {
  <div class="terms">
    <tabs.Tabs
      id="terms"
      aria-label="Terms"
      items={Term.all}
      selected={replay.term}
      disabled={Term.all
        .filter(term => term.first_day() > game.today.number)
        .map(term => Int(term))}
      on.select={replay.show_term(value)}
    >
      view label(term) { {term.label} }
    </tabs.Tabs>
    <tabs.Panel id="terms">
      <Days term={replay.term}/>
      <p class="score">
        <Icon name={icons.star}/>{game.year.stars(replay.term).with_noun("star", "stars")}
      </p>
    </tabs.Panel>
  </div>
}

view Days(term: Term) {
  <nav class="calendar" aria-label="Days of term">
    for number in term.first_day()..=term.last_day() {
      if game.year.days.get(number) is some(day) {
        <PastDay day={day}/>
      } else {
        <span class="day future">{day_of_term(number)}</span>
      }
    }
  </nav>
}

view PastDay(day: Day) {
  <button
    class="plain day"
    class.star={day.earns_star()}
    class.incident={not day.is_quiet()}
    aria-label={summary(day)}
    data-tip={summary(day)}
    aria-current={day.number == replay.day.number}
    on.click={opening.open_report(day.number)}
  >
    if day.earns_star() {
      <Icon name={icons.star}/>
    } else if day.is_quiet() {
      <Icon name={icons.moon}/>
    } else {
      <img src="/icon.svg" alt=""/>
    }
    if not day.canceled.is_empty() { <span class="lost">{day.canceled.size}</span> }
  </button>
}

fn summary(day: Day) -> Text {
  if day.number == 0 { return "Before term: the newt grew" }
  if day.earns_star() { return "{day_title(day.number)}: a gold star" }

  newt = if day.is_quiet() { "quiet" } else { "the newt grew" }
  lessons = if day.canceled.is_empty() {
    ""
  } else {
    ", {day.canceled.size.with_noun("lesson", "lessons")} canceled"
  }

  "{day_title(day.number)}: {newt}{lessons}"
}
