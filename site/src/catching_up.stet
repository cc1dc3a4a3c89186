// A frozen tab doesn't hear what others save, so it has to look before it changes anything.
import widgets/toasts
import ./saved_desk
import ./saved_year
import ./year { Decision }

pub type News = same_evening | moved_on

pub fn catch_up() -> News { catch_up_from(copy saved_year.decisions) }

// If the saved year isn't the one that the player has seen, this tells them, and the caller must do
// no more.
pub fn catch_up_from(seen: [Decision]) -> News {
  saved_year.read_again()
  saved_desk.read_again()
  if saved_year.decisions == seen { return :same_evening }

  toasts.show(
    "The term has moved on in another tab, so that wasn't done.",
    kind: :warning,
    duration: 10s,
  )
  :moved_on
}
