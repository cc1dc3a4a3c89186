// Reads the page as a suspicious parent would. The rules are matched here against the words on the
// screen, with none of the game's own code.
import test_tabs { BrowserTab, css }
import ./games { careful_term }
import ./playing { open_after }
import ./rules { Rule, Scope }
import ./term { Decision }

with test_tabs

fn catches<T>(scope: Scope<T>, text: Str, name: fn(T) -> Text) -> Bool {
  match scope {
    :all => true
    :only(word) => text.contains(name(word))
    :all_but(word) => not text.contains(name(word))
  }
}

// `line` is a sentence from the report that has one word of each kind.
fn forbids(rule: Rule, line: Str) -> Bool {
  text = line.lower_ascii()
  catches(rule.person, text, person => person.label.lower_ascii())
    and catches(rule.spell, text, spell => " {spell.name} ")
    and catches(rule.thing, text, thing => "the {thing.name}")
    and catches(rule.place, text, place => "in the {place.name}")
    and catches(rule.hour, text, hour => "at {hour.name}")
}

fn rules_after(decisions: [Decision]) -> Map<Int, Rule> {
  var in_force = Map<Int, Rule>(), written = 0
  for decision in decisions {
    in_force.retain((number, _) => not decision.repeals.has(number))
    if decision.rule is some(rule) {
      written += 1
      in_force[written] = rule
    }
  }

  in_force
}

fn check_report(tab: BrowserTab, in_force: Map<Int, Rule>) {
  deeds = tab.texts(css(".deed"))
  expect deeds.is_empty() == (tab.texts(css(".report h2")) == ["A quiet day"])
  for deed in deeds { expect in_force.all((_, rule) => not forbids(rule, deed)) }
  for note in tab.texts(css(".cancellations li")) {
    expect in_force.any(
      (number, rule) => note.ends_with("and Rule {number} forbids it.") and forbids(rule, note)
    )
  }
}

type Evenings = Int where 0 <= it <= 10

test "whatever is decided, the report keeps the three promises" (
  careful_evenings: Evenings,
  then: [Decision; 2],
) {
  set_time_limit(5m)
  decisions = careful_term()[..careful_evenings] + then
  tab = open_after(decisions)
  check_report(tab, rules_after(decisions))

  // Yesterday's report still answers to yesterday's rules.
  tab.click(css(".calendar > :nth-child({decisions.size})"))
  check_report(tab, rules_after(decisions[..decisions.size - 1]))
}

test "random clicks and reloads never break the page" {
  set_time_limit(5m)
  open_after(careful_term()[..each(0, 3, 11)]).run_random_steps(80)
}

test "the page fits a phone, at the start, in the middle and at the end" {
  set_time_limit(5m)
  tab = open_after(careful_term()[..each(0, 10, 12)])
  tab.resize(340, 700)
  expect not tab.overflows_horizontally(css("html"))
}
