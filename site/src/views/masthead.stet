// The top of the page: the title, the calendar, the handbook, the help and the way to start again.
import widgets/dialog
import ../game
import ../opening
import ./calendar { Calendar }
import ./memo { Memo }

pub view Masthead() {
  var is_helping = false

  <header class="masthead">
    <hgroup>
      <h1>"One More School Rule"</h1>
      <p>"You’re the head teacher. Stop the newt, but not the lessons."</p>
    </hgroup>
    <Calendar/>
    <div class="tools">
      if not game.year.finished_terms().is_empty() {
        <button class="plain" on.click={opening.open_handbook()}>"Handbook"</button>
      }
      <button class="plain" on.click={@is_helping = true}>"How to play"</button>
      <button class="plain" disabled={game.today.number == 0} on.click={ask_to_start_again()}>
        "Start again"
      </button>
    </div>
  </header>
  if @is_helping {
    <dialog.Dialog aria-label="How to play" on.close={@is_helping = false}>
      // Without autofocus, the dialog would begin at its button, which is after the memo.
      <div class="help" tabindex="-1" autofocus><Memo/></div>
      <footer><button class="primary" on.click={@is_helping = false}>"Noted"</button></footer>
    </dialog.Dialog>
  }
}

action ask_to_start_again() {
  skip if running

  if await dialog.confirm(
    "Start the year again?",
    detail: "Your rules and reports will be fed to the newt.",
    accept: "Feed the newt",
    is_destructive: true,
  ) {
    game.start_again()
    opening.open_todays_report()
  }
}
