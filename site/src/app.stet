import ./game
import ./term { Decision }
import ./views/report { Report }

view Page() {
  <div class="light school">
    <header class="masthead">
      <h1>"One More School Rule"</h1>
    </header>
    <main>
      <div class="column">
        <Report day={game.today} growths={game.term.growths_by(game.today.number)}/>
      </div>
      <div class="column">
        <button
          disabled={game.pass_night.running or game.term.is_over()}
          on.click={game.pass_night(Decision {})}
        >
          "No new rule tonight"
        </button>
      </div>
    </main>
  </div>
}
