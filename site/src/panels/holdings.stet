// A mill as it stands, which the player can pull down if it's theirs, or buy if it isn't.
import ../daylight
import ../desk
import ../rules/earnings { Output }
import ../rules/game { years_purchase }
import ../rules/river { Mill, setting }
import ../rules/survey
import ../rules/words { dollars }
import ../session
import ./figures { Outcome, PutBack }

pub view OwnMill(made: Output) {
  live design = made.mill.design
  live seat = setting(desk.shown, desk.site)

  <div>
    <h3>"In {daylight.season.title.lower_ascii()}"</h3>
    <p id="verdict">
      {survey.note(desk.site, @design, @seat, desk.days[desk.site], session.game.date())}
    </p>
  </div>
  <p class="muted">"Try any change, and watch the valley. Nothing is spent until you build."</p>
  if desk.kept is not none {
    <div class="row">
      <p>"Your plan here has nothing to do."</p>
      <button class="ghost" on.click={desk.discard()}>"Discard"</button>
    </div>
  }
}

// This is kept away from where Build and Buy were, so that a double click on those can't hit it.
pub view PullDown(mill: Mill) {
  <button class="small end" on.click={desk.pull_down()}>
    "Pull it down, and get {dollars(mill.design.worth(desk.site))}"
  </button>
}

// It's one button whichever way it turns, so that it keeps the focus.
pub view TurnOver() {
  <button class="small turn-over" on.click={if event.click_count < 2 { desk.turn_over() }}>
    if desk.is_drawing {
      "Buy it by itself…"
    } else if desk.kept is none {
      "Draw a plan here"
    } else {
      "Back to your plan"
    }
  </button>
}

pub view RivalMill(made: Output) {
  live game = session.game
  live owner = made.mill.owner
  live quote = @game.quote(:you, desk.site)
  live lacking = @quote.price - @game.purse(:you)

  <Particulars made={made}/>
  <div class="slip">
    <h3>"{@owner.title}'s terms"</h3>
    <p id="terms">
      if @quote.is_best_mill {
        "“It's the best mill I have. You'll pay what it's worth, and all it would ever have earned me.”"
      } else {
        "“I could spare it, for what it's worth and up to {years_purchase} years of its earnings.”"
      }
    </p>
    if @game.is_friend(@owner) {
      <p id="favor">
        "As your friend, {@owner.title} has taken off {dollars(@quote.taken_off())}."
        if @quote.price == @quote.worth {
          " Even a friend won't sell a mill for less than it's worth."
        }
      </p>
    }
    <p class="muted">
      "Once it's yours, you can run it, or pull it down and let a dam below take its fall."
    </p>
  </div>
  <div class="slip">
    <dl class="figures-list" id="price">
      <div><dt>"Land and buildings"</dt><dd>{dollars(@quote.worth)}</dd></div>
      <div><dt>"Earnings given up"</dt><dd>{dollars(@quote.earnings_given_up())}</dd></div>
      if @quote.taken_off() > 0 {
        <div><dt>"Off for a friend"</dt><dd>{dollars(-@quote.taken_off())}</dd></div>
      }
      <Outcome gain={@quote.gain()}/>
    </dl>
    if @quote.is_put_back { <PutBack figure="This" sites={@game.switched_sites()}/> }
    if @lacking > 0 { <p class="loss">"You need {dollars(@lacking)} more."</p> }
    <button class="primary" disabled={@lacking > 0} on.click={session.buy_out(desk.site)}>
      "Buy {@owner.title} out for {dollars(@quote.price)}"
    </button>
  </div>
}

pub view Particulars(made: Output) {
  live design = made.mill.design
  live seat = setting(session.game.river, desk.site)
  live unit = match @design.works.trade {
    :grain => "bushels"
    :cloth => "yards"
  }

  <div class="slip">
    <dl class="figures-list" id="particulars">
      <div><dt>"Dam"</dt><dd>"{@design.dam} ft, with {@seat.fall} ft of fall"</dd></div>
      <div>
        <dt>"Wheel"</dt><dd>"{@design.wheel.title}, at {@design.wheel.efficiency_in(@seat)}%"</dd>
      </div>
      <div><dt>"Works"</dt><dd>{@design.works.title}</dd></div>
      <div>
        <dt>"The night's water"</dt>
        <dd>
          if @design.ponds_at_night { "Ponded" } else { "Let by" }
        </dd>
      </div>
      <div>
        <dt>
          if session.game.is_over() { "Last year" } else { "This year" }
        </dt>
        <dd>
          "{made.goods(session.game.year()).with_commas()} {@unit}, for {dollars(made.earnings(session.game.year()))} clear"
        </dd>
      </div>
    </dl>
  </div>
}
