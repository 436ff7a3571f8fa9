// A button over each site, with a plate that gives its owner, its fall and this year's earnings.
import ../desk
import ../rules/river { setting }
import ../rules/valley { Site, places }
import ../rules/words { dollars, signed_dollars }
import ../session
import ./layout { across, bed_y, dam_x, down, site_spacing }

pub view SiteButton(site: Site) {
  live mill = desk.shown[site]
  live seat = setting(desk.shown, site)
  live earned = desk.outputs[site]?.earnings(session.game.year()) else 0
  live change = @earned - (session.outputs[site]?.earnings(session.game.year()) else 0)

  <button
    class="plain site miller-{@mill?.owner.name else "none"}"
    aria-label={places[site].name}
    aria-describedby="plate-{site}"
    aria-pressed={site == desk.site}
    style.left="{across(dam_x(site) - 56)}%"
    style.width="{across(site_spacing)}%"
    style.top="{down(bed_y(site) - 100)}%"
    on.click={desk.select(site)}
  >
    <span class="plate" id="plate-{site}">
      <b>{places[site].name}</b>
      if @mill is some(mill) {
        <span class="owner">{mill.owner.title}</span>
        <span class="figures">"{@seat.fall} ft · {dollars(@earned)}"</span>
      } else if desk.doomed.has(site) {
        <span class="figures vacant doomed">"Would be cleared"</span>
      } else {
        <span class="figures vacant">
          if @seat.backwater > 0 { "Under water" } else { "For sale" }
        </span>
      }
      if session.plans.at(site) is not none and not session.game.is_over() {
        <span class="has-plan">"Plan"</span>
      }
      if @change != 0 {
        <span class="change" class.worse={@change < 0}>"{signed_dollars(@change)} a year"</span>
      }
    </span>
  </button>
}
