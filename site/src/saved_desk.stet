// The papers on the desk, as this browser keeps them, or as this tab does while the browser won't.
import json
import storage
import ./saved_year
import ./saves { Papers }

// The slot is only read. Papers that another tab saves replace any that this one couldn't.
live slot = storage.slot("desk", Papers {}, on.outside_change: @unsaved = none)
var unsaved: Papers? = none

// These may be left over from an earlier evening, since a night doesn't clear the desk.
pub live papers = @unsaved else @slot.value

// Unsaved papers only count on the evening that they were written for. Once that's over, they're no
// loss.
pub live is_unsaved = @unsaved?.after == saved_year.decisions

pub fn read_again() { @slot.read_again() }

pub fn put(changed: Papers) {
  // Papers for an evening that isn't saved mustn't replace those for the one that is.
  is_saved = not saved_year.is_unsaved and save_papers(changed)

  // `save_papers` goes round the slot, which has the old papers until it reads again. It takes
  // whatever it then finds for an outside change and clears `unsaved`, so that has to be set last.
  @slot.read_again()
  @unsaved = if is_saved { none } else { changed }
}

fn save_papers(changed: Papers) -> Bool {
  // This can't touch the saved year. The prover doesn't know a slot's key, so the second claim
  // allows only a plain Storage.set here, and rules out writing through any slot.
  claim before Storage.set(_, key, _) { key == "desk" }
  claim never uses Storage.set except [Storage.set]

  Storage.set(:local, "desk", json.encode(changed))
}
