// Where the player offers damages to each neighbor who would lose by work that needs consent. That
// may be a higher dam, or work on a tall one that ponds or did.
import widgets/dialog
import ../rules/almanac { final_year }
import ../rules/estimate { Estimate }
import ../rules/millers { Amounts, Dollars, Miller }
import ../rules/words { dollars }
import ./figures { PutBack }

pub view Bargain(estimate: Estimate, purse: Int, on.offer: Amounts, on.close) {
  var offers = estimate.asks

  live total = estimate.total_with(@offers)
  live rest = if estimate.lines.is_empty() { "building" } else { "rest of the plan" }

  <dialog.Dialog aria-label="Settle with your neighbors" on.close={on.close()}>
    <div class="stack">
      <h2>"Settle with your neighbors"</h2>
      <p>
        "You can offer less than they ask. But anyone who turns you down won't hear another offer this year."
      </p>
      for rival in estimate.owed() {
        // allow(old-index): each miller's place in the offers is fixed.
        <Offer rival={rival} estimate={estimate} offer={edit @offers[Int(rival)]}/>
      }
      <p id="total" class.loss={@total > purse}>
        "With the {@rest}, that comes to {dollars(@total)}. You have {dollars(purse)}."
      </p>
      <div class="row">
        <button class="primary" disabled={@total > purse} on.click={on.offer(@offers)}>
          "Offer and build"
        </button>
        <button class="ghost" on.click={on.close()}>"Not now"</button>
      </div>
    </div>
  </dialog.Dialog>
}

view Offer(rival: Miller, estimate: Estimate, edit offer: Dollars) {
  live loss = estimate.losses[Int(rival)]
  live ask = estimate.asks[Int(rival)]
  live taken_off = estimate.taken_off(rival)

  <div class="offer miller-{rival.name}">
    <p><b class="named">{rival.full_name}</b>" {rival.temper}."</p>
    <p class="terms">"Would lose {dollars(@loss)} by {final_year}, and asks {dollars(@ask)}."</p>
    if @taken_off > 0 {
      <p class="favor">"As your friend, {rival.title} has taken off {dollars(@taken_off)}."</p>
    }
    if estimate.owed_more.has(rival) { <PutBack figure="This" sites={estimate.put_back}/> }
    <div class="amount">
      <input
        type="range"
        aria-label="Offer to {rival.title}"
        min="0"
        max={@ask}
        value={edit @offer}
      />
      <b>{dollars(@offer)}</b>
    </div>
    if @offer < @loss {
      <p class="loss">"That doesn't cover the loss, so it will be refused."</p>
    } else if @offer < @ask {
      <p>"That covers the loss, and might do."</p>
    } else {
      <p class="gain">"That's sure to be accepted."</p>
    }
  </div>
}
