// What the draft would cost and earn, and the button that builds it.
import widgets/toasts
import ../desk
import ../rules/almanac { final_year }
import ../rules/chronicle { dollars, listed, signed_dollars }
import ../rules/estimate { Estimate }
import ../rules/millers { Amounts, no_payments }
import ../rules/valley { places }
import ../session
import ./bargain { Bargain }

pub view Bill() {
  var is_bargaining = false

  live estimate = Estimate(session.game, desk.plan)
  live owed = @estimate.owed()
  live offended = @owed.first_where(rival => session.current.offended.has(rival))
  live lacking = @estimate.cash_needed(@estimate.losses) - session.game.purse(:you)

  fn build(payments: Amounts) {
    @is_bargaining = false
    if session.carry_out(desk.plan, payments) is some(:declined(rival)) {
      toasts.show("{rival.full_name} turns you down. Nothing was paid or built.", kind: :warning)
    }
  }

  <dl class="figures-list">
    <div>
      <dt>
        if desk.standing is none { "Land and building" } else { "Building, less trade-ins" }
      </dt>
      <dd>{dollars(@estimate.cost())}</dd>
    </div>
    for rival in @owed {
      <div>
        <dt class="named miller-{rival.name}">"{rival.title} asks"</dt>
        <dd>{dollars(@estimate.asks[Int(rival)])}</dd>
      </div>
    }
    <IncomeChange to={@estimate.income}/>
    <Outcome gain={@estimate.gain}/>
  </dl>
  if not @estimate.owed_more.is_empty() {
    <PutBack figure="The loss to {listed(@estimate.owed_more.map(rival => Text(rival.title)))}"/>
  }
  if @offended is some(rival) {
    <p class="loss" role="status">"{rival.title} won't hear another offer this year."</p>
  } else if @lacking > 0 {
    <p class="loss" role="status">
      "You need {if @owed.is_empty() { "" } else { "at least " }}{dollars(@lacking)} more."
    </p>
  }
  <div class="row">
    if @owed.is_empty() {
      <button class="primary" disabled={@lacking > 0} on.click={build(no_payments)}>
        if desk.standing is none { "Buy the site and build" } else { "Build it" }
      </button>
    } else {
      <button
        class="primary"
        disabled={@lacking > 0 or @offended is not none}
        on.click={@is_bargaining = true}
      >
        "Make an offer…"
      </button>
    }
    if desk.kept is not none {
      <button class="ghost" on.click={desk.discard()}>"Discard"</button>
    }
  </div>
  if @is_bargaining {
    <Bargain
      estimate={@estimate}
      purse={session.game.purse(:you)}
      on.offer={build(value)}
      on.close={@is_bargaining = false}
    />
  }
}

// Says why a figure is more than the river as it stands would make it.
pub view PutBack(figure: Str) {
  live names = session.game.switched_sites().map(site => places[site].name)

  <p class="put-back muted">
    if @names.size == 1 {
      "{figure} counts {listed(@names)}'s sluice as it was, before you switched it this year."
    } else {
      "{figure} counts the sluices at {listed(@names)} as they were, before you switched them this year."
    }
  </p>
}

pub view IncomeChange(to: Int) {
  <div><dt>"Your income"</dt><dd>"{dollars(session.income)} → {dollars(to)}"</dd></div>
}

// The last line of a list of figures, which says whether the move is worth making.
pub view Outcome(gain: Int) {
  <div>
    <dt>"Your fortune in {final_year}" <small>"if nothing else changes"</small></dt>
    <dd class.gain={gain > 0} class.loss={gain < 0}>{signed_dollars(gain)}</dd>
  </div>
}
