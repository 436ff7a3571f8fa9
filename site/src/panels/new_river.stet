import widgets/dialog
import ../desk
import ../rules/campaign { Rivalry }
import ../rules/opening { Start }
import ../session

pub view NewRiver(on.close) {
  var start = Start.middle
  var rivalry = session.current.rivalry

  fn begin() {
    session.start_over(@start, @rivalry)
    desk.go_home()
    on.close()
  }

  <dialog.Dialog aria-label="New game" aria-describedby="new-game-warning" on.close={on.close()}>
    <form on.submit={begin()}>
      <h2>"Begin again in 1830"</h2>
      <p>"The weather, the prices and your neighbors are drawn afresh."</p>
      <fieldset>
        <legend>"Your first mill"</legend>
        for choice in Start.all {
          <label>
            <input
              type="radio"
              name="start"
              aria-label={choice.title}
              checked={choice == @start}
              on.change={@start = choice}
            />
            <span><b>{choice.title}</b>": {choice.character}"</span>
          </label>
        }
      </fieldset>
      <fieldset>
        <legend>"Your rivals"</legend>
        for choice in Rivalry.all {
          <label>
            <input
              type="radio"
              name="rivalry"
              aria-label={choice.title}
              checked={choice == @rivalry}
              on.change={@rivalry = choice}
            />
            <span><b>{choice.title}</b>": {choice.character}"</span>
          </label>
        }
      </fieldset>
      // A short window opens scrolled down to Cancel, so the warning is kept near it.
      <p id="new-game-warning">"This replaces your saved game."</p>
      <footer>
        <button class="primary">"Begin"</button>
        // The focus starts here, so that a second Enter on New game can't replace the game.
        <button type="button" class="ghost" autofocus on.click={on.close()}>"Cancel"</button>
      </footer>
    </form>
  </dialog.Dialog>
}
