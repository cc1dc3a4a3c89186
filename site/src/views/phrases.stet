// Rules and acts, with each of the five kinds of word in its own color.
import ../rules { Rule, Slot }
import ../wording
import ../words { Act }

pub view RuleText(rule: Rule) {
  for slot in Slot.all {
    <span class="word slot-{slot.name}">{wording.phrase(rule, slot)}</span>
    match slot {
      :person => " may "
      :spell | :thing | :place => " "
      :hour => "."
    }
  }
}

pub view Word(act: Act, slot: Slot) {
  <span class="word slot-{slot.name}">{wording.word(act, slot)}</span>
}
