// What the player is looking at, and the changes that they're thinking of.
import ./daylight
import ./rules/design { Design }
import ./rules/earnings
import ./rules/game { Move, Refusal }
import ./rules/opening { little_mill }
import ./rules/river { Mill, River, flow, with_mill }
import ./rules/valley { Site, all_sites }
import ./session

var chosen_site: Site? = none
var sketch: Design? = none

live home = all_sites.first_where(it => session.game.river[it]?.owner == :you)
pub live site: Site = @chosen_site else @home else 0
pub live standing = session.game.river[@site]
pub live can_build = not session.game.is_over() and (@standing is none or @standing?.owner == :you)

// What's on the drawing board. It stays there from year to year, while the player saves up for it.
pub live draft = @sketch else @standing?.design else little_mill(@site)
pub live has_changes = @can_build and @standing?.design != @draft

// The river as it would be if a letter's plan were carried out, or else the player's draft.
pub live proposed: River? = if session.proposal is some(proposal) {
  proposal.agreed.river
} else if @has_changes {
  with_draft(@draft)
} else {
  none
}

pub live shown = @proposed else session.game.river
pub live outputs = earnings.outputs(@shown)
pub live days = flow(@shown, daylight.season)

// Another tab may have built on the site, or begun a new game.
task drop_stale_draft {
  restart on session.outside_changes

  discard()
}

pub fn with_draft(design: Design) -> River {
  with_mill(session.game.river, @site, Mill { owner: :you, design })
}

pub fn select(chosen: Site) {
  if chosen != @site { discard() }
  @chosen_site = chosen
}

pub fn revise(design: Design) {
  @chosen_site = @site
  @sketch = design
}

pub fn discard() { @sketch = none }

pub fn make(move: Move) -> Refusal? {
  if session.attempt(move) is some(refusal) { return refusal }
  discard()

  // If a cleared site stayed selected, the picture would at once propose a new mill for it.
  if move is :pull_down(_) { @chosen_site = none }
  none
}

pub fn undo() {
  session.take_back()
  discard()
}

pub fn answer(agrees: Bool) {
  session.answer(agrees)

  // The mill that was on the drawing board may have been sold.
  if agrees { clear() }
}

pub fn clear() {
  discard()
  @chosen_site = none
}
