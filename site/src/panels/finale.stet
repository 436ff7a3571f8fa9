// The result of a game that's over.
import ../rules/millers { Miller }
import ../rules/river { setting }
import ../rules/valley { all_sites, places }
import ../rules/words { dollars, listed, ordinal }
import ../session

pub view Finale(on.again) {
  live game = session.game
  live winners = Miller.all.filter(miller => @game.rank(miller) == 1)
  live mills = @game.river.count(mill => mill is not none)
  live greatest = all_sites.max_by(site => setting(@game.river, site).fall) else 0

  <section class="miller-{@winners[0].name}" role="status">
    <h2 id="winner">
      "{listed(@winners.map(miller => "{miller.full_name}"))} "
      if @winners.size > 1 or @winners[0] == :you { "rule the river" } else { "rules the river" }
    </h2>
    <p id="result">
      "You finish {ordinal(@game.rank(:you))}, with a fortune of {dollars(@game.fortune(:you))}"
      if @winners.has(:you) {
        "."
      } else {
        " to the winner's {dollars(@game.fortune(@winners[0]))}."
      }
    </p>
    <p id="legacy">
      "The valley ends with {@mills.with_noun("mill", "mills")}. "
      "The greatest fall is {setting(@game.river, @greatest).fall} ft, at {places[@greatest].name}."
    </p>
    <button on.click={on.again()}>"Play again"</button>
  </section>
}
