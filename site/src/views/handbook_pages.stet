// The handbook that's printed at the end of each term.
import icons { Icon }
import widgets/toasts
import ../drawings/newt { Newt }
import ../game
import ../handbook { Entry, Inspection }
import ../opening { Part }
import ../printer { Printer }
import ../terms { last_day }
import ./phrases { RuleText }

pub view Handbook() {
  live contents = handbook.contents(game.year)

  <article id={Part.handbook.id} tabindex="-1" class="paper handbook" aria-label="The handbook">
    <header>
      <svg viewBox="-6 -80 212 86" aria-hidden="true"><Newt is_asleep={false}/></svg>
      <h2>"The School Handbook"</h2>
      <p>"Nothing Herein Is About Any Particular Newt"</p>
    </header>
    for inspection in @contents.inspections { <Verdict inspection={inspection}/> }
    if not game.is_end_of_term {
      <WayToDesk label="Back to the desk"/>
    } else if game.term.next() is some(next) {
      <WayToDesk label="Go on to {next.name}"/>
    }
    if @contents.entries.is_empty() {
      <p class="blank">"This page is intentionally left blank. So are the others."</p>
    }
    <ol>
      for entry in @contents.entries key entry.clause.number { <Article entry={entry}/> }
    </ol>
    <footer>
      <button class.primary={game.today.number == last_day} on.click={copy_handbook()}>
        <Icon name={icons.clipboard}/>"Copy as text"
      </button>
      <button on.click={Printer.print()}><Icon name={icons.printer}/>"Print"</button>
    </footer>
  </article>
}

view Verdict(inspection: Inspection) {
  tally = inspection.totals

  <div class="inspection">
    <p class="eyebrow">"{inspection.term.label} term · the inspector’s verdict"</p>
    <h3>{tally.verdict().title}</h3>
    <p class="comment">{inspection.comment()}</p>
    <dl>
      <div><dt class="eyebrow">"Gold stars"</dt><dd>{tally.stars}</dd></div>
      <div><dt class="eyebrow">"Lessons held"</dt><dd>{tally.lessons()}</dd></div>
      <div><dt class="eyebrow">"Size of newt"</dt><dd>{tally.newt()}</dd></div>
    </dl>
  </div>
}

view WayToDesk(label: Str) {
  <div class="onward"><button class="primary" on.click={opening.open_desk()}>{label}</button></div>
}

view Article(entry: Entry) {
  <li>
    <span class="numeral">"§ {entry.clause.number}"</span>
    <div>
      <p class="wording" class.repealed={entry.repealed_on is not none}>
        <RuleText rule={entry.clause.rule}/>
      </p>
      <p class="history">{entry.history()}</p>
    </div>
  </li>
}

action copy_handbook() {
  skip if running

  if await Clipboard.write(handbook.contents(game.year).as_text()) {
    toasts.show("The handbook has been copied.", kind: :success)
  } else {
    toasts.show("This browser wouldn’t copy it.", kind: :error)
  }
}
