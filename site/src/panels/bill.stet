// What the plan would cost and earn, and the button that carries it out.
import widgets/toasts
import ../desk
import ../rules/estimate { Line, first_chance }
import ../rules/millers { Amounts, no_payments }
import ../rules/valley { places }
import ../rules/words { dollars, listed, signed_dollars }
import ../session
import ./bargain { Bargain }
import ./figures { IncomeChange, Outcome, PutBack }

pub view Bill() {
  var is_bargaining = false

  live estimate = desk.bill
  live owed = @estimate.owed()
  live offended = @owed.first_where(rival => session.current.offended.has(rival))
  live lacking = @estimate.least_cash() - session.game.purse(:you)
  live repriced = @estimate.lines.filter(line => line.is_put_back).map(line => name_of(line))

  fn build(payments: Amounts) {
    @is_bargaining = false
    if session.carry_out(desk.plan, payments) is :refused(:declined(rival)) {
      toasts.show("{rival.full_name} turns you down. Nothing was paid or built.", kind: :warning)
    }
  }

  <dl class="figures-list steps">
    for index, line in @estimate.lines key index {
      <div>
        <dt>
          if line.step is :buy_out(_) { "Buy {name_of(line)}" } else { "Pull down {name_of(line)}" }
        </dt>
        <dd>{dollars(line.price)}</dd>
      </div>
    }
    if @estimate.building is some(cost) {
      <div>
        <dt>
          if desk.standing is none { "Land and building" } else { "Building, less trade-ins" }
        </dt>
        <dd>{dollars(cost)}</dd>
      </div>
    }
    for rival in @owed {
      <div>
        <dt class="named miller-{rival.name}">"{rival.title} asks"</dt>
        <dd>{dollars(@estimate.asks[Int(rival)])}</dd>
      </div>
    }
  </dl>
  if not @repriced.is_empty() {
    <PutBack figure="The price of {listed(@repriced)}" sites={session.game.switched_sites()}/>
  }
  if not @estimate.owed_more.is_empty() {
    <PutBack
      figure="The loss to {listed(@estimate.owed_more.map(rival => Text(rival.title)))}"
      sites={@estimate.put_back}
    />
  }
  <div class="bottom-line">
    <dl class="figures-list">
      <div><dt><b>"Total"</b></dt><dd id="bill-total">{dollars(@estimate.total())}</dd></div>
      <IncomeChange to={@estimate.income}/>
      <Outcome gain={@estimate.gain}/>
    </dl>
    if @offended is some(rival) {
      <p class="loss" role="status">"{rival.title} won't hear another offer this year."</p>
    } else if @lacking > 0 {
      <p class="loss" role="status">
        "You need {if @owed.is_empty() { "" } else { "at least " }}{dollars(@lacking)} more."
        if @estimate.is_bound_by_purchases() { " Purchases are paid for first." }
      </p>
    }
    if not @estimate.can_pay_asks(session.game.purse(:you)) { <FirstChance/> }
    <div class="row">
      if @owed.is_empty() {
        <button class="primary" disabled={@lacking > 0} on.click={build(no_payments)}>
          if not @estimate.lines.is_empty() {
            "Carry out the plan"
          } else if desk.standing is none {
            "Buy the site and build"
          } else {
            "Build it"
          }
        </button>
      } else {
        <button
          class="primary"
          disabled={@lacking > 0 or @offended is not none}
          on.click={@is_bargaining = true}
        >
          "Make an offer…"
        </button>
      }
      if desk.kept is not none {
        <button class="ghost" on.click={desk.discard()}>"Discard"</button>
      }
    </div>
  </div>
  if @is_bargaining {
    <Bargain
      estimate={@estimate}
      purse={session.game.purse(:you)}
      on.offer={build(value)}
      on.close={@is_bargaining = false}
    />
  }
}

view FirstChance() {
  live chance = first_chance(session.game, desk.plan)

  <p id="first-chance">
    if @chance is some(chance) {
      "Saving up, you could first pay what's asked in "
      <b>"{chance.date}"</b>
      ". Your fortune would change by "
      <b class.gain={chance.gain > 0} class.loss={chance.gain < 0}>{signed_dollars(chance.gain)}</b>
      "."
    } else {
      "Saving up, there's no year in which you could pay what's asked."
    }
  </p>
}

fn name_of(line: Line) -> Text { places[line.step.site()].name }
