import ./drawings/scene { Scene }
import ./game
import ./views/desk { Desk }
import ./views/notice_board { NoticeBoard }
import ./views/report { Report }

view Page() {
  <div class="light game">
    <header class="masthead">
      <h1>"One More School Rule"</h1>
    </header>
    <main>
      <div class="column">
        <div class="picture">
          <Scene
            beat={:closing}
            day={game.today}
            growths={game.term.growths_by(game.today.number)}
          />
        </div>
        <Report day={game.today} growths={game.term.growths_by(game.today.number)}/>
      </div>
      <div class="column">
        if not game.term.is_over() { <Desk/> }
        <NoticeBoard/>
      </div>
    </main>
  </div>
}
