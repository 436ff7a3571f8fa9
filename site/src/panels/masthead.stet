// The bar along the top, with the player's money and the button that ends the year.
import ../history
import ../rules/almanac { final_year }
import ../rules/words { dollars, ordinal }
import ../session

pub view Masthead(on.help, on.new_game) {
  live game = session.game

  <header>
    <h1>"Six Feet of Fall"</h1>
    <dl>
      <div><dt>"Cash"</dt><dd id="cash">{dollars(@game.purse(:you))}</dd></div>
      <div>
        <dt>"Income"</dt><dd id="income">{dollars(session.income)}</dd>
      </div>
      <div>
        <dt>"Fortune"</dt>
        <dd id="fortune">
          "{dollars(@game.fortune(:you))} " <small>{ordinal(@game.rank(:you))}</small>
        </dd>
      </div>
      <div><dt>"Years left"</dt><dd id="years-left">"{final_year - @game.date()}"</dd></div>
    </dl>
    <div class="buttons">
      <button class="ghost" on.click={on.help()}>"How to play"</button>
      <button class="ghost" on.click={on.new_game()}>"New game"</button>
      <PacedButton class="ghost" disabled={not history.can_undo} on.press={session.take_back()}>
        "Undo"
      </PacedButton>
      if not @game.is_over() {
        // The button isn't replaced, so that it keeps the focus.
        <PacedButton
          class="primary"
          disabled={session.proposal is not none}
          on.press={session.end_year()}
        >
          "End {@game.date()}"
        </PacedButton>
      }
    </div>
  </header>
}

const pace_ms = 500.0

// In a run of quick clicks, the first counts, and then each that comes half a second or more after
// the last that counted. A key always counts.
view PacedButton(on.press, children: view(), ...button) {
  var counted_at = 0.0
  var last_count = 0

  fn hear(click: PointerEvent) {
    is_a_key = click.click_count == 0
    if is_a_key { return on.press() }

    // In a long run of taps, the browser's count starts again from one.
    is_in_a_run = click.click_count > 1 or (click.touch and @last_count > 1)
    @last_count = click.click_count

    // A browser blurs its clock by a fraction of a millisecond.
    if is_in_a_run and (click.time_stamp - @counted_at).round() < pace_ms { return }
    @counted_at = click.time_stamp
    on.press()
  }

  <button on.click={hear(event)} ...>children()</button>
}
