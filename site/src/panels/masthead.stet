// The bar along the top, with the player's money and the button that ends the year.
import ../rules/almanac { final_year }
import ../rules/chronicle { dollars, ordinal }
import ../session

pub view Masthead(on.help, on.new_game) {
  live game = session.game

  <header>
    <h1>"Six Feet of Fall"</h1>
    <dl>
      <div><dt>"Cash"</dt><dd id="cash">{dollars(@game.purse(:you))}</dd></div>
      <div>
        <dt>"Income"</dt><dd id="income">{dollars(session.income)}</dd>
      </div>
      <div>
        <dt>"Fortune"</dt>
        <dd id="fortune">
          "{dollars(@game.fortune(:you))} " <small>{ordinal(@game.rank(:you))}</small>
        </dd>
      </div>
      <div><dt>"Years left"</dt><dd id="years-left">"{final_year - @game.date()}"</dd></div>
    </dl>
    <div class="buttons">
      <button class="ghost" on.click={on.help()}>"How to play"</button>
      <button class="ghost" on.click={on.new_game()}>"New game"</button>
      <button class="ghost" disabled={not session.can_undo} on.click={session.take_back()}>
        "Undo"
      </button>
      if not @game.is_over() {
        // A double click ends one year. The button isn't replaced, so that it keeps the focus.
        <button
          class="primary"
          disabled={session.proposal is not none}
          on.click={if event.click_count < 2 { session.end_year() }}
        >
          "End {@game.date()}"
        </button>
      }
    </div>
  </header>
}
