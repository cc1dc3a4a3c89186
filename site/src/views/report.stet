// The incident report for one day.
import icons { Icon }
import widgets/dialog
import ../day { Day }
import ../excuses { find_excuse }
import ../game
import ../lessons { Cancellation }
import ../opening { Part }
import ../replay
import ../saves { can_go_back }
import ../story
import ../terms { day_name, follows_holiday }
import ../tricks { Step }
import ../wording
import ./phrases { RuleText, Word }

pub view Report(day: Day, growths: Int) {
  <article id={Part.report.id} tabindex="-1" class="paper report" aria-label="Report">
    <header>
      <div class="dateline">
        <p class="eyebrow">"Incident report · {date(day.number)}"</p>
        if day.number != game.today.number { <WaysBack day={day.number}/> }
      </div>
      <h2 aria-live="polite">{story.headline(day, growths)}</h2>
      <p class="summary">{story.summary(day, growths)}</p>
      if follows_holiday(day.number) {
        <p class="holiday">
          "The newt began the term the size of a sofa, thanks to a holiday at the vet’s."
        </p>
      }
      if day.earns_star() {
        <p class="award">
          <Icon name={icons.star}/>"A gold star! All {day.lessons_held()} lessons went ahead, too."
        </p>
      }
    </header>
    if day.plan is some(steps) {
      <ol class="steps">
        for i, step in steps key i { <PlanStep day={day} step={step} index={i}/> }
      </ol>
    }
    if not day.canceled.is_empty() {
      <h3>"{day.canceled.size.with_noun("lesson", "lessons")} canceled"</h3>
      <ul class="cancellations">
        for cancellation in day.canceled { <StaffNote cancellation={cancellation}/> }
      </ul>
    }
    <RulesThatDay day={day}/>
  </article>
}

fn date(day: Int) -> Text {
  if day == 0 { "before term" } else { day_name(day) }
}

// An old report leads back to today's, and may offer to become today's itself.
view WaysBack(day: Int) {
  <div class="ways-back">
    if can_go_back(game.today.number, day) {
      <button class="small" disabled={game.pass_night.running} on.click={ask_to_try_again(day)}>
        "Try again from here"
      </button>
    }
    <button class="small" on.click={opening.open_todays_report()}>
      "Back to {day_name(game.today.number)}"
    </button>
  </div>
}

action ask_to_try_again(day: Int) {
  skip if running

  seen = copy game.decisions
  lost = (seen.size - day).with_noun("day", "days")
  if await dialog.confirm(
    "Try again from {date(day)}?",
    detail: "{lost} will be lost, with any stars, rules and repeals since then.",
    accept: "Try again",
    is_destructive: true,
  ) {
    game.try_again(seen, day)
    opening.open_todays_report()
  }
}

view PlanStep(day: Day, step: Step, index: Size) {
  act = step.act()

  <li aria-current={if replay.beat == :step(index) { "step" } else { "false" }}>
    <button
      class="plain step-number"
      aria-label="Show step {index + 1}"
      on.click={opening.show_step(index)}
    >
      {index + 1}
    </button>
    <div>
      <p class="deed">
        "{story.culprit(act.person)} ("
        <span class="word slot-person">{act.person.label.lower_ascii()}</span>
        ") cast " <span class="word slot-spell">{act.spell.label}</span>
        " on " <Word act={act} slot={:thing}/>
        " " <Word act={act} slot={:place}/>
        " " <Word act={act} slot={:hour}/> "."
      </p>
      <p class="consequence">{story.consequence(step, day.number)}</p>
      if find_excuse(day.rulebook, act) is some(excuse) {
        <blockquote class="excuse">"“{excuse.speech(act)}”"</blockquote>
      }
    </div>
  </li>
}

view StaffNote(cancellation: Cancellation) {
  lesson = cancellation.lesson

  <li>
    <strong>"{lesson.title}."</strong>
    for i, complaint in cancellation.complaints() key i {
      needs = if i == 0 { "needs" } else { "also needs" }
      " {lesson.teacher} {needs} {wording.requirement(complaint.act)}, and "
      <strong>"Rule {complaint.objections[0].clause.number}"</strong>
      " forbids it."
      for objection in complaint.objections[1..] key objection.clause.number {
        " So does " <strong>"Rule {objection.clause.number}"</strong> "."
      }
    }
  </li>
}

view RulesThatDay(day: Day) {
  clauses = day.rulebook.clauses

  if clauses.is_empty() {
    <p class="small-print">"No rule was broken, as the school had none."</p>
  } else {
    <details class="small-print">
      <summary>
        "No rule was broken. See the {clauses.size.with_noun("rule", "rules")} in force that day"
      </summary>
      <ul class="in-force">
        for clause in clauses {
          <li>"Rule {clause.number}. " <RuleText rule={clause.rule}/></li>
        }
      </ul>
    </details>
  }
}
