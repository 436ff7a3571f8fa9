import widgets/dialog
import ../desk
import ../rules/campaign { Rivalry }
import ../rules/opening { Start }
import ../session

pub view NewRiver(on.close) {
  var start = Start.middle
  var rivalry = session.current.rivalry

  fn begin() {
    session.start_over(@start, @rivalry)
    desk.go_home()
    on.close()
  }

  <dialog.Dialog aria-label="New game" on.close={on.close()}>
    <form on.submit={begin()}>
      <h2>"Begin again in 1830"</h2>
      <p>
        "The weather, the prices and your neighbors are drawn afresh. This replaces your saved game."
      </p>
      <fieldset>
        <legend>"Your first mill"</legend>
        for choice in Start.all {
          <label>
            <input
              type="radio"
              name="start"
              aria-label={choice.title}
              checked={choice == @start}
              on.change={@start = choice}
            />
            <span><b>{choice.title}</b>": {choice.character}"</span>
          </label>
        }
      </fieldset>
      <fieldset>
        <legend>"Your rivals"</legend>
        for choice in Rivalry.all {
          <label>
            <input
              type="radio"
              name="rivalry"
              aria-label={choice.title}
              checked={choice == @rivalry}
              on.change={@rivalry = choice}
            />
            <span><b>{choice.title}</b>": {choice.character}"</span>
          </label>
        }
      </fieldset>
      <footer>
        <button class="primary">"Begin"</button>
        <button type="button" class="ghost" on.click={on.close()}>"Cancel"</button>
      </footer>
    </form>
  </dialog.Dialog>
}
