// A rival's letter, which asks for the player's consent or for one of their mills.
import ../desk
import ../rules/almanac { final_year }
import ../rules/campaign { Letter }
import ../rules/chronicle { dollars }
import ../rules/earnings { income }
import ../rules/game { Game, Move }
import ../rules/valley { places }
import ../session
import ./bill { IncomeChange, Outcome }

// `agreed` is the game as it would be if the player said yes.
pub view LetterPanel(letter: Letter, agreed: Game) {
  live payment = agreed.purse(:you) - session.game.purse(:you)
  live loss = session.game.prospects(:you) - agreed.prospects(:you)
  live year = session.game.year()

  <section aria-labelledby="letter-title" class="miller-{letter.writer.name}">
    <article class="letter" role="status">
      <h2 id="letter-title">"A letter from {letter.writer.full_name}"</h2>
      <p id="letter-text">
        "Neighbor, "
        for index, move in letter.moves key index { {request(session.game, move)} }
        "I reckon it would take {dollars(@loss)} from your earnings by {final_year}, and I offer you "
        <b>{dollars(@payment)}</b>
        "."
      </p>
      <p class="signature">
        {letter.writer.full_name}
        <span class="seal" aria-hidden="true">{letter.writer.title.first_bytes(1)}</span>
      </p>
    </article>
    <div class="slip">
      <dl class="figures-list">
        <div><dt>"Paid to you now"</dt><dd>{dollars(@payment)}</dd></div>
        <IncomeChange to={income(desk.outputs, :you, @year)}/>
        <Outcome gain={agreed.outlook(:you) - session.game.outlook(:you)}/>
      </dl>
      <p class="muted">
        "The valley shows what's proposed. Fall that you give up is hard to get back."
      </p>
      <div class="row">
        <button class="primary" on.click={desk.answer(true)}>"Agree"</button>
        <button on.click={desk.answer(false)}>"Refuse"</button>
      </div>
    </div>
  </section>
}

fn request(game: Game, move: Move) -> Text {
  match move {
    :buy_out(site) if game.river[site]?.owner == :you =>
      "I should like to buy your mill at {places[site].name}, and pull it down. "
    :build(site, design, _) => "I mean to have a dam of {design.dam} ft at {places[site].name}. "
    :buy_out(_) | :pull_down(_) => ""
  }
}
