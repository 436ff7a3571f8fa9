// What the draft would cost and earn, and the button that builds it.
import ../desk
import ../rules/almanac { final_year }
import ../rules/chronicle { dollars, signed_dollars }
import ../rules/earnings { income }
import ../rules/estimate { Estimate }
import ../rules/millers
import ../session

pub view Bill() {
  live estimate = Estimate(session.game, desk.site, desk.draft)
  live owed = millers.rivals().filter(rival => @estimate.losses[Int(rival)] > 0)
  live lacking = @estimate.cost + @estimate.asks.sum() - session.game.purse(:you)

  fn build() {
    if session.attempt(:build(desk.site, desk.draft, @estimate.asks)) is none { desk.discard() }
  }

  <dl class="figures-list">
    <div>
      <dt>
        if desk.standing is none { "Land and building" } else { "Building, less trade-ins" }
      </dt>
      <dd>{dollars(@estimate.cost)}</dd>
    </div>
    for rival in @owed {
      <div>
        <dt class="named miller-{rival.name}">"{rival.title} asks"</dt>
        <dd>{dollars(@estimate.asks[Int(rival)])}</dd>
      </div>
    }
    <div>
      <dt>"Your income"</dt>
      <dd>
        "{dollars(income(session.outputs, :you, session.game.year()))} → {dollars(@estimate.income)}"
      </dd>
    </div>
    <Outcome gain={@estimate.benefit - @estimate.asks.sum()}/>
  </dl>
  if @lacking > 0 {
    <p class="loss" role="status">"You need {dollars(@lacking)} more."</p>
  }
  <div class="row">
    <button class="primary" disabled={@lacking > 0} on.click={build()}>
      if desk.standing is none { "Buy the site and build" } else { "Build it" }
    </button>
    if desk.standing is not none {
      <button class="ghost" on.click={desk.discard()}>"Discard"</button>
    }
  </div>
}

// The last line of a list of figures, which says whether the move is worth making.
pub view Outcome(gain: Int) {
  <div>
    <dt>"Your fortune in {final_year}" <small>"if nothing else changes"</small></dt>
    <dd class.gain={gain > 0} class.loss={gain < 0}>{signed_dollars(gain)}</dd>
  </div>
}
