// How a button takes the player to the part of the page that it opens.

// The focus alone would put a tall part's middle on the screen. Each part's `scroll-margin-top`
// says how much of what's above it stays in sight.
pub fn go_to(id: Str) {
  claim Window.focus(id) called
  claim after Window.focus returned _ { Window.scroll_to(id) called }

  Window.focus(id)
  Window.scroll_to(id)
}
