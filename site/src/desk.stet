// What the player is looking at, and the changes that they're thinking of.
import ./daylight
import ./rules/design { Design }
import ./rules/earnings
import ./rules/estimate { Estimate }
import ./rules/opening { little_mill }
import ./rules/player_plan { PlayerPlan }
import ./rules/river { Mill, River, flow }
import ./rules/valley { Site, all_sites }
import ./session

var chosen_site: Site? = none

// A rival's mill whose terms the player has turned to, though they have a plan for it.
var terms_site: Site? = none

live home = all_sites.first_where(it => session.game.river[it]?.owner == :you)
pub live site: Site = @chosen_site else @home else 0
pub live standing = session.game.river[@site]
pub live is_a_rivals = @standing is some(mill) and mill.owner != :you

pub live is_drawing =
  not session.game.is_over() and (not @is_a_rivals or (@kept is not none and @terms_site != @site))

// What's on the drawing board. Until the player draws something, that's the mill as it stands.
pub live kept = session.plans.at(@site)

pub live plan = @kept
  else PlayerPlan { site: @site, design: @standing?.design else little_mill(@site) }

pub live design = @plan.design
pub live has_changes = @is_drawing and @plan.leaves(session.game.river) != session.game.river
pub live bill = Estimate(session.game, @plan)

// The river as it would be if a letter's plan were carried out, or else the player's.
pub live proposed: River? = if session.proposal is some(proposal) {
  proposal.agreed.river
} else if @has_changes {
  river_with(@design)
} else {
  none
}

// The mills that the player's plan would clear away, while the picture shows that plan.
pub live doomed = all_sites.filter(above => {
  session.proposal is none and @has_changes and @plan.clears(session.game.river, above)
})

pub live shown = @proposed else session.game.river
pub live outputs = earnings.outputs(@shown)
pub live days = flow(@shown, daylight.season)

// The river as the plan would leave it, if this design were drawn.
pub fn river_with(design: Design) -> River {
  PlayerPlan { ..@plan, design }.leaves(session.game.river)
}

pub fn select(chosen: Site) {
  if chosen != @site { @terms_site = none }
  @chosen_site = chosen
}

// Turns from the terms for a rival's mill to the plan for it, or back.
pub fn turn_over() {
  @terms_site = if @is_drawing { @site } else { none }
  if @kept is none { draw(@plan) }
}

pub fn revise(design: Design) { draw(PlayerPlan { ..@plan, design }) }

pub fn mark(above: Site, is_marked: Bool) { draw(@plan.with_mark(above, is_marked)) }

fn draw(drawn: PlayerPlan) {
  @chosen_site = @site
  is_as_it_stands =
    @standing == Mill { owner: :you, design: drawn.design } and drawn.marks.is_empty()
  if is_as_it_stands { discard() } else { session.keep_plan(drawn) }
}

pub fn discard() { session.discard_plan(@site) }

pub fn pull_down() {
  session.pull_down(@site)

  // If a cleared site stayed selected, the picture would at once propose a new mill for it.
  go_home()
}

pub fn answer(agrees: Bool) {
  session.answer(agrees)

  // The mill that was on the drawing board may have been sold.
  if agrees { go_home() }
}

pub fn go_home() { @chosen_site = none }
