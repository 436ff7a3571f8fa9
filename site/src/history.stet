// The games that Undo can go back to. They aren't saved, so a reload ends Undo.
import extra/undo { History }
import ./rules/campaign { Campaign }

var steps = History<Campaign>.new()

pub live can_undo = @steps.can_undo()

pub fn record(take before: Campaign) { @steps.record(before) }

pub fn clear() { @steps.clear() }

// Gives the game as it was before the last move that was recorded, if there's one.
pub fn step_back(take campaign: Campaign) -> Campaign? {
  if @steps.undo(edit campaign) { campaign } else { none }
}
