// The two warnings about saving, each of which shows for as long as it's true.
import widgets/toasts
import ./saved_desk
import ./saved_year

task warn_of_unreadable_year {
  run while saved_year.is_lost

  await warn("Your saved term couldn't be read, so this is a new one.")
}

// A night, Try again and Start again all change the decisions, so each one that isn't saved brings
// back a warning that was dismissed. A tile or a repeal doesn't.
task warn_of_unsaved_changes {
  run while saved_year.is_unsaved or saved_desk.is_unsaved
  restart on saved_year.decisions

  await warn("Your changes couldn't be saved on this device.")
}

// The warning stays until it's dismissed, or its caller is stopped.
fn warn(text: Str) {
  _ = await toasts.show_with_button(text, "Noted", kind: :warning, duration: 0s)
}
