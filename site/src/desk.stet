// What the player is looking at, and the changes that they're thinking of.
import ./daylight
import ./rules/earnings
import ./rules/river { flow }
import ./rules/valley { Site, all_sites }
import ./session

var chosen_site: Site? = none

live home = all_sites.first_where(it => session.game.river[it]?.owner == :you)
pub live site: Site = @chosen_site else @home else 0

// The river as the picture shows it.
pub live river = session.game.river
pub live outputs = earnings.outputs(@river)
pub live days = flow(@river, daylight.season)

pub fn select(chosen: Site) { @chosen_site = chosen }
