// The game that's being played, which is saved in the browser after every change.
import storage
import extra/undo { History }
import ./rules/campaign { Campaign, Rivalry }
import ./rules/earnings
import ./rules/game { Move, Refusal }
import ./rules/opening { Start }

var history = History<Campaign>.new()

// How many times another tab has changed the game.
pub var outside_changes = 0

live saved = storage.slot(
  "campaign",
  Campaign(opening.new_game(1, :middle), :keen),
  on.outside_change: catch_up(),
)

pub live current = @saved.value
pub live game = @current.game
pub live proposal = @current.proposal()
pub live outputs = earnings.outputs(@game.river)
pub live income = earnings.income(@outputs, :you, @game.year())
pub live can_undo = @history.can_undo()

fn catch_up() {
  @history.clear()
  @outside_changes += 1
}

pub fn end_year() {
  @history.clear()
  @saved.change(campaign => campaign.end_year())
}

pub fn attempt(move: Move) -> Refusal? {
  (before, refusal) = @saved.change(campaign => (copy campaign, campaign.attempt(move)))

  // An offer stands, or the player could find a neighbor's lowest price at no risk.
  pays_damages = move is :build(_, _, payments) and payments.sum() > 0
  if pays_damages or refusal is some(:declined(_)) {
    @history.clear()
  } else if refusal is none {
    @history.record(before)
  }

  refusal
}

pub fn take_back() {
  var earlier = copy @current
  if @history.undo(edit earlier) { @saved.set(earlier) }
}

pub fn answer(agrees: Bool) {
  // Another tab may have played on to a different letter, which this one has yet to show.
  shown = @proposal
  @saved.change(campaign => if campaign.proposal() == shown { campaign.answer(agrees) })
}

pub fn start_over(start: Start, rivalry: Rivalry) {
  @history.clear()
  @saved.set(Campaign(opening.new_game(u32(Random.below(1_000_000_000)), start), rivalry))
}
