// The year as this browser keeps it, which is just the head teacher's decisions. The claims in
// app.stet say who may call the three functions that write it.
import storage
import ./game
import ./saves { Papers, Saved }
import ./year { Decision }

// If another tab changes the year, the night that this one was passing is over. README.md says
// why the key isn't "year".
live slot =
  storage.slot("term", Saved {}, shows_notice: false, on.outside_change: game.pass_night.stop())

// After a save has failed, these are this tab's own decisions, and the browser has older ones.
pub live decisions = @slot.value.decisions
pub live is_unsaved = @slot.has_failed

// A new year that the browser won't save is `found`, though the old text is still there.
pub live is_lost = @slot.is_unreadable and @slot.found is none

pub fn read_again() { @slot.read_again() }

pub fn record(seen: [Decision], decision: Decision) {
  @slot.change(it => it.record(seen, decision))
}

pub fn go_back(seen: [Decision], day: Int) -> Papers? { @slot.change(it => it.go_back(seen, day)) }

pub fn clear() { @slot.set(Saved {}) }
