// The top of the page: the title, the calendar and the way to start again.
import icons { Icon }
import widgets/dialog
import ../game
import ./calendar { Calendar }

pub view Masthead() {
  <header class="masthead">
    <hgroup>
      <h1>"One More School Rule"</h1>
      <p>"You’re the head teacher. Stop the newt growing, without canceling lessons."</p>
    </hgroup>
    <Calendar/>
    <p class="score"><Icon name={icons.star}/>{game.term.stars().with_noun("star", "stars")}</p>
    <div class="tools">
      <button class="plain" disabled={game.today.number == 0} on.click={ask_to_start_again()}>
        "Start again"
      </button>
    </div>
  </header>
}

action ask_to_start_again() {
  skip if running

  if await dialog.confirm(
    "Start the term again?",
    detail: "Your rules and reports will be fed to the newt.",
    accept: "Feed the newt",
    is_destructive: true,
  ) {
    game.start_again()
  }
}
