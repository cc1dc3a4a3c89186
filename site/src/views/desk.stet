// The head teacher's desk, where tomorrow's rule is put together.
import icons { Icon }
import ../drafting
import ../game
import ../moves { moves_on }
import ../opening { Part }
import ../rules { Rule, Scope, Slot }
import ../story
import ../terms { day_name, follows_holiday }
import ../words { Hour, Person, Place, Spell, Thing }
import ../year { Decision }
import ./phrases { RuleText }

pub view Desk() {
  live tomorrow = game.today.number + 1
  live number = game.today.rulebook.next_number

  <section id={Part.desk.id} tabindex="-1" class="paper desk" aria-label="Your desk">
    <Announcements day={@tomorrow}/>
    <h2 class="eyebrow">"Rule {@number} · your draft for {day_name(@tomorrow)}"</h2>
    <p class="draft" aria-live="polite"><span><RuleText rule={drafting.draft}/></span></p>
    <fieldset disabled={game.pass_night.running}>
      <WordRows draft={drafting.draft} day={@tomorrow}/>
      <p class="advice" role="status">{advice()}</p>
      if not drafting.repeals.is_empty() {
        <p class="repeals">
          "To be repealed tonight: {drafting.repeals.map(it => "Rule {it}").join(", ")}"
        </p>
      }
      // Each evening has its own buttons, so that a double click can't run on into another.
      <div class="decide" key={(game.today.number, game.today.rulebook.clauses)}>
        <button
          class="pin"
          class.primary={drafting.duplicate is none}
          disabled={drafting.duplicate is not none}
          on.click={go_to_bed(drafting.draft)}
        >
          <Icon name={icons.pin}/>"Pin up Rule {@number}"
        </button>
        <button class.primary={drafting.duplicate is not none} on.click={go_to_bed(none)}>
          "No new rule tonight"
        </button>
      </div>
    </fieldset>
  </section>
}

view Announcements(day: Int) {
  moves = moves_on(day)

  if follows_holiday(day) {
    <p class="arrival">
      <strong>"Over the holiday: "</strong>
      "The vet gets the newt back to the size of a sofa. Your rules stay in force."
    </p>
  }
  if story.arrival_on(day) is some(arrival) {
    <p class="arrival"><strong>"New tomorrow: "</strong>{arrival.news}</p>
  }
  if not moves.is_empty() {
    <p class="arrival">
      <strong>"From tomorrow: "</strong>{moves.map(story.announcement).join(" ")}
    </p>
  }
}

// On a phone the picture is a long way above the desk. The focus has to move in any case, since the
// desk's buttons are disabled overnight.
fn go_to_bed(rule: Rule?) {
  game.pass_night(Decision { rule, repeals: drafting.repeals })
  opening.open_picture()
}

// The desk says nothing about lessons, since that's for the teachers to discover.
fn advice() -> Text {
  if drafting.duplicate is some(clause) {
    return "Rule {clause.number} already forbids all of that."
  }

  if game.today.is_quiet() { return "Today was quiet, so there’s no plan to try this on." }

  // The first narrow rule goes by without a warning, since its failure is the best explanation.
  if game.today.number > 0 and drafting.draft == Rule.against(game.year.last_offense()) {
    return "This bans only that exact spell. Try “Any” in a row or two."
  }

  match game.today.steps().find_where(step => drafting.draft.forbids(step.act())) {
    some(index) => "This would have stopped today’s plan at step {index + 1}. They may have others."
    none => "This wouldn’t have stopped today’s plan."
  }
}

view WordRows(draft: Rule, day: Int) {
  <WordRow
    slot={:person}
    words={Person.all.filter(it => it.first_day <= day)}
    scope={draft.person}
    on.pick={drafting.change_draft(it => Rule { ..it, person: value })}
  >
    view label(person) { {person.label} }
  </WordRow>
  <WordRow
    slot={:spell}
    words={Spell.all.filter(it => it.first_day <= day)}
    scope={draft.spell}
    on.pick={drafting.change_draft(it => Rule { ..it, spell: value })}
  >
    view label(spell) { {spell.label} }
  </WordRow>
  <WordRow
    slot={:thing}
    words={Thing.all.filter(it => it.first_day <= day)}
    scope={draft.thing}
    on.pick={drafting.change_draft(it => Rule { ..it, thing: value })}
  >
    view label(thing) { {thing.label} }
  </WordRow>
  <WordRow
    slot={:place}
    words={Place.all}
    scope={draft.place}
    on.pick={drafting.change_draft(it => Rule { ..it, place: value })}
  >
    view label(place) { {place.label} }
  </WordRow>
  <WordRow
    slot={:hour}
    words={Hour.all}
    scope={draft.hour}
    on.pick={drafting.change_draft(it => Rule { ..it, hour: value })}
  >
    view label(hour) { {hour.label} }
  </WordRow>
}

table noun(slot: Slot) -> Str {
  :person => "person"
  :spell  => "spell"
  :thing  => "object"
  :place  => "place"
  :hour   => "hour"
}

// Every word that the rule catches is lit, so that its reach can be seen at a glance.
view WordRow<T: Equal + Owned + Copy>(
  slot: Slot,
  words: [T],
  scope: Scope<T>,
  label: view(T),
  on.pick: Scope<T>,
) {
  is_exception = scope is :all_but(_)

  <div class="word-row slot-{slot.name}" role="group" aria-label={noun(slot)}>
    <button class="plain tile any" aria-pressed={scope is :all} on.click={on.pick(:all)}>
      "Any {noun(slot)}"
    </button>
    <div class="tiles">
      for i, word in words key i {
        <button
          class="plain tile"
          class.caught={scope.includes(word)}
          aria-pressed={scope == :only(word) or scope == :all_but(word)}
          on.click={on.pick(if is_exception { :all_but(word) } else { :only(word) })}
        >
          label(word)
        </button>
      }
    </div>
    <label class="except">
      <input
        type="checkbox"
        aria-label="All but this {noun(slot)}"
        disabled={scope is :all}
        checked={is_exception}
        on.change={on.pick(scope.flipped())}
      />
      "all but"
    </label>
  </div>
}
