// The rows and notes that a bill, an offer, a mill's terms and a letter share.
import ../rules/almanac { final_year }
import ../rules/valley { Site, places }
import ../rules/words { dollars, listed, signed_dollars }
import ../session

// Says why a figure is more than the river as it stands would make it.
pub view PutBack(figure: Str, sites: List<Site>) {
  live names = sites.map(site => places[site].name)

  <p class="put-back muted">
    if @names.size == 1 {
      "{figure} counts {listed(@names)}'s sluice as it was, before you switched it this year."
    } else {
      "{figure} counts the sluices at {listed(@names)} as they were, before you switched them this year."
    }
  </p>
}

pub view IncomeChange(to: Int) {
  <div><dt>"Your income"</dt><dd>"{dollars(session.income)} → {dollars(to)}"</dd></div>
}

// The last line of a list of figures, which says whether the move is worth making.
pub view Outcome(gain: Int) {
  <div>
    <dt>"Your fortune in {final_year}" <small>"if nothing else changes"</small></dt>
    <dd class.gain={gain > 0} class.loss={gain < 0}>{signed_dollars(gain)}</dd>
  </div>
}
