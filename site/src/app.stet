import widgets/dialog
import widgets/toasts
import widgets/tooltips
import ./catching_up
import ./game
import ./opening
import ./printer { BrowserPrinter, Printer }
import ./replay
import ./saved_desk
import ./views/desk { Desk }
import ./views/handbook_pages { Handbook }
import ./views/masthead { Masthead }
import ./views/memo { Memo }
import ./views/notice_board { NoticeBoard }
import ./views/picture { Picture }
import ./views/report { Report }
import ./warnings  // Its tasks start with the page.

with Printer = BrowserPrinter {}

// Only a night, Start again or Try again changes the saved year, since saved_desk.save_papers
// claims to leave it alone.
claim never uses Storage.set except [
  game.pass_night,
  saved_desk.save_papers,
  game.start_again,
  game.try_again,
]

// Each of the three has just one way in, and the last two always ask first.
claim never uses Storage.set except [
  desk.go_to_bed,
  saved_desk.save_papers,
  masthead.ask_to_start_again,
  report.ask_to_try_again,
]

claim never uses game.start_again except [masthead.ask_to_start_again]
claim never uses game.try_again except [report.ask_to_try_again]
claim before game.start_again() { dialog.confirm returned true }
claim before game.try_again(_, _) { dialog.confirm returned true }

// Start again aside, nothing is saved except by a tab that has just found the year as it was seen.
claim before Storage.set(_, _, _) {
  catching_up.catch_up_from returned :same_evening
    or dialog.confirm("Start the year again?") returned true
}

// No button moves the focus to a part of the page without scrolling to that part's beginning.
claim never uses Window.focus except [opening.go_to]

view Page() {
  <div class="light game">
    <Masthead/>
    // This takes the focus if the desk has it when another tab ends the term.
    <main tabindex="-1">
      <div class="column">
        <Picture/>
        <Report day={replay.day} growths={replay.growths}/>
        if game.today.number == 0 { <div class="paper"><Memo/></div> }
      </div>
      <div class="column">
        if opening.shows_handbook {
          <Handbook/>
        } else {
          <Desk/>
          <NoticeBoard/>
        }
      </div>
    </main>
    <dialog.ConfirmDialog/>
    <toasts.ToastList/>
    <tooltips.Tooltips/>
  </div>
}
