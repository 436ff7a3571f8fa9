// All that can be done at the site that's selected.
import icons { Icon }
import ../desk
import ../rules/valley { natural_fall, places, site_count }
import ../saving
import ../session
import ./bill { Bill }
import ./drawing_board { DamChoice, WheelChoice, WorksChoice }
import ./holdings { OwnMill, Particulars, PullDown, RivalMill, TurnOver }

pub view SitePanel() {
  live output = session.outputs[desk.site]
  live holder = match desk.standing?.owner {
    none => "For sale, with {natural_fall(desk.site)} ft of natural fall"
    some(:you) => "Your mill"
    some(rival) => "{rival.full_name}'s mill"
  }

  <section
    class="site-panel"
    class.drawing={desk.is_drawing}
    aria-labelledby="site-name"
    tabindex="-1"
  >
    <header>
      <button
        class="icon small"
        aria-label="Next site upstream"
        disabled={desk.site == 0}
        on.click={desk.select(desk.site - 1)}
      >
        <Icon name={icons.chevron_left}/>
      </button>
      <button
        class="icon small"
        aria-label="Next site downstream"
        disabled={desk.site == site_count - 1}
        on.click={desk.select(desk.site + 1)}
      >
        <Icon name={icons.chevron_right}/>
      </button>
      <h2 id="site-name">{places[desk.site].name}</h2>
      <p class="named miller-{desk.standing?.owner.name else "none"}">{@holder}</p>
      // Each mill has a button of its own, so that a second press can't pull down the next one.
      if desk.standing is some(mill) and not session.game.is_over() {
        if desk.is_a_rivals { <TurnOver/> } else { <PullDown key={desk.site} mill={mill}/> }
      }
    </header>
    <div class="parts">
      if desk.is_drawing {
        <DamChoice/>
        <WheelChoice/>
        <WorksChoice/>
        <div class="slip" class.bill={desk.has_changes}>
          if not desk.has_changes and @output is some(made) {
            <OwnMill made={made}/>
          } else {
            // Another tab's move or drawing can change the bill, so any talks about it end.
            <Bill key={saving.outside_changes}/>
          }
        </div>
      } else if @output is some(made) {
        if session.game.is_over() { <Particulars made={made}/> } else { <RivalMill made={made}/> }
      }
    </div>
  </section>
}
