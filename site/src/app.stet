import widgets/dialog
import widgets/toasts
import widgets/tooltips
import ./game
import ./printer { BrowserPrinter, Printer }
import ./replay
import ./views/desk { Desk }
import ./views/handbook_pages { Handbook }
import ./views/masthead { Masthead }
import ./views/memo { Memo }
import ./views/notice_board { NoticeBoard }
import ./views/picture { Picture }
import ./views/report { Report }

with Printer = BrowserPrinter {}

// Start again always asks first, and nothing else but a night or the desk changes what's saved.
claim before game.start_again() { dialog.confirm returned true }
claim never uses Storage.set except [game.pass_night, game.put_on_desk, game.start_again]

view Page() {
  <div class="light game">
    <Masthead/>
    <main>
      <div class="column">
        <Picture/>
        <Report day={replay.day} growths={replay.growths}/>
        if game.today.number == 0 { <div class="paper"><Memo/></div> }
      </div>
      <div class="column">
        if game.term.is_over() {
          <Handbook/>
        } else {
          <Desk/>
          <NoticeBoard/>
        }
      </div>
    </main>
    <dialog.ConfirmDialog/>
    <toasts.ToastList/>
    <tooltips.Tooltips/>
  </div>
}
