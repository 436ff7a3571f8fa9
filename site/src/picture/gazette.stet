// What the rivals did as this year began.
import ../rules/almanac { final_year }
import ../session

table headline(date: Int) -> Str {
  1830                 => "Sixty feet of fall, and five millers want it"
  1836                 => "Cloth at a dizzy height. Can it last?"
  1837                 => "Panic! The price of cloth collapses"
  almanac.turbine_year => "The iron turbine comes to the valley"
  almanac.final_year   => "The books are closed"
  else                 => "News from the valley"
}

pub view Gazette() {
  live date = session.game.date()
  live news = session.current.entries.filter(entry => entry.date == @date and entry.miller != :you)

  <aside class="gazette" aria-live="polite" tabindex="0" aria-label="News">
    <h2>"{@date}. {headline(@date)}"</h2>
    if session.game.turn == 0 {
      <p>
        "Yours is the mill with the red roof. Try a higher dam, a better wheel or bigger works, or "
        "pick a site that's for sale. Then end the year. The largest fortune in {final_year} wins."
      </p>
    } else if @news.is_empty() and not session.game.is_over() {
      <p>"Your rivals have built nothing this year."</p>
    }
    if session.proposal is some(proposal) {
      <p><b>"{proposal.writer.full_name} has written to you, and awaits your answer below."</b></p>
    }
    <ul>
      for index, entry in @news key index {
        <li class="named miller-{entry.miller.name}">{entry.text}</li>
      }
    </ul>
  </aside>
}
