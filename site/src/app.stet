import ./game
import ./replay
import ./views/desk { Desk }
import ./views/notice_board { NoticeBoard }
import ./views/picture { Picture }
import ./views/report { Report }

view Page() {
  <div class="light game">
    <header class="masthead">
      <h1>"One More School Rule"</h1>
    </header>
    <main>
      <div class="column">
        <Picture/>
        <Report day={replay.day} growths={replay.growths}/>
      </div>
      <div class="column">
        if not game.term.is_over() { <Desk/> }
        <NoticeBoard/>
      </div>
    </main>
  </div>
}
