// A rival's letter, which asks for the player's consent or for one of their mills.
import ../desk
import ../rules/almanac { final_year }
import ../rules/design { Design }
import ../rules/earnings { income }
import ../rules/game { Game, Move }
import ../rules/millers { Miller }
import ../rules/proposal { Proposal }
import ../rules/valley { places }
import ../rules/words { dollars, listed, with_article }
import ../session
import ./figures { IncomeChange, Outcome }

pub view LetterPanel(proposal: Proposal) {
  live year = session.game.year()

  <section aria-labelledby="letter-title" class="miller-{proposal.writer.name}">
    <article class="letter" role="status">
      <h2 id="letter-title">"A letter from {proposal.writer.full_name}"</h2>
      <p id="letter-text">
        "Neighbor, "
        for index, move in proposal.moves key index {
          {request(session.game, proposal.writer, move)}
        }
        for mill in proposal.lost_fall key mill.site {
          "Your mill at {places[mill.site].name} would lose {mill.loses} of its {mill.has} ft of fall. "
        }
        "I reckon it would take {dollars(proposal.loss)} from your earnings by {final_year}, and I offer you "
        <b>{dollars(proposal.payment)}</b>
        "."
      </p>
      <p class="signature">
        {proposal.writer.full_name}
        <span class="seal" aria-hidden="true">{proposal.writer.title.first_bytes(1)}</span>
      </p>
    </article>
    <div class="slip">
      <dl class="figures-list">
        <div><dt>"Paid to you now"</dt><dd>{dollars(proposal.payment)}</dd></div>
        <IncomeChange to={income(desk.outputs, :you, @year)}/>
        <Outcome gain={proposal.gain(session.game)}/>
      </dl>
      <p class="muted">
        "The valley shows what's proposed. "
        if proposal.takes_a_mill or not proposal.lost_fall.is_empty() {
          "Fall that you give up is hard to get back."
        }
      </p>
      <p id="friendship">
        if session.game.is_friend(proposal.writer) {
          "{proposal.writer.title} is your friend. Agreeing would keep it so, and refusing would end that."
        } else {
          "Agreeing would make {proposal.writer.title} your friend, who takes up to a fifth off what you pay them."
        }
      </p>
      <div class="row">
        <button class="primary" on.click={desk.answer(true)}>"Agree"</button>
        <button on.click={desk.answer(false)}>"Refuse"</button>
      </div>
    </div>
  </section>
}

// A rival only ever buys a mill to pull it down, so one sentence tells of both.
fn request(game: Game, writer: Miller, move: Move) -> Text {
  match move {
    :buy_out(_) => ""
    :pull_down(site) => match game.river[site]?.owner {
      some(:you) => "I should like to buy your mill at {places[site].name}, and pull it down. "
      some(owner) if owner != writer =>
        "I mean to buy {owner.title}'s mill at {places[site].name}, and pull it down. "
      else => "I mean to pull down my mill at {places[site].name}. "
    }
    :build(site, design, _) => {
      jobs = aims(game.river[site]?.design, design)
      if jobs.is_empty() { "" } else { "I mean to {listed(jobs)} at {places[site].name}. " }
    }
  }
}

// A letter asks for a dam's new height. If that stays as it is, it names the other work.
fn aims(standing: Design?, design: Design) -> List<Text> {
  height = "have a dam of {design.dam} ft"
  before = standing else return [height]
  if design.dam != before.dam { return [height] }
  var jobs = List<Text>()
  if design.wheel != before.wheel { jobs.push("put in {with_article(design.wheel)}") }
  if design.works != before.works { jobs.push("build a {design.works.title.lower_ascii()}") }
  if design.ponds_at_night != before.ponds_at_night {
    jobs.push(if design.ponds_at_night { "pond the night's water" } else { "stop ponding" })
  }

  jobs
}
