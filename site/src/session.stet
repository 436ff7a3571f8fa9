// The game that's being played, which is saved in the browser after every change.
import storage
import extra/undo { History }
import widgets/toasts
import ./rules/campaign { Campaign, Rivalry }
import ./rules/earnings
import ./rules/game { Move, Refusal }
import ./rules/opening { Start }

var history = History<Campaign>.new()

// How many times another tab has changed the game.
pub var outside_changes = 0

live saved = storage.slot(
  "campaign",
  Campaign(opening.new_game(1, :middle), :keen),
  on.outside_change: catch_up(),
)

pub live current = @saved.value
pub live game = @current.game
pub live proposal = @current.proposal()
pub live outputs = earnings.outputs(@game.river)
pub live income = earnings.income(@outputs, :you, @game.year())
pub live can_undo = @history.can_undo()

// A save that has failed leaves the old text in place, but the player has played on.
pub live is_unreadable = @saved.is_unreadable and not @saved.has_failed

fn catch_up() {
  @history.clear()
  @outside_changes += 1
}

// Saves what the player has made of the game that this tab is showing. If another tab has played on
// unheard, the player hasn't seen what they'd be changing, so this only catches up, and gives
// false.
fn save(next: Campaign) -> Bool {
  shown = copy @current
  is_newest = @saved.change(newest => {
    if newest != shown { return false }
    newest = next
    true
  })

  if not is_newest {
    toasts.show("The game has moved on in another tab, so that wasn't done.", kind: :warning)
  }

  is_newest
}

pub fn end_year() {
  var next = copy @current
  next.end_year()
  if save(next) { @history.clear() }
}

// Gives the reason, if the rules or a neighbor refuse the move.
pub fn attempt(move: Move) -> Refusal? {
  before = copy @current
  var next = copy before
  refusal = next.attempt(move)
  if not save(next) { return none }

  // An offer stands, or the player could find a neighbor's lowest price at no risk.
  pays_damages = move is :build(_, _, payments) and payments.sum() > 0
  if pays_damages or refusal is some(:declined(_)) {
    @history.clear()
  } else if refusal is none {
    @history.record(before)
  }

  refusal
}

pub fn take_back() {
  var earlier = copy @current
  if @history.undo(edit earlier) { _ = save(earlier) }
}

pub fn answer(agrees: Bool) {
  var next = copy @current
  next.answer(agrees)
  _ = save(next)
}

pub fn start_over(start: Start, rivalry: Rivalry) {
  @history.clear()
  @saved.set(Campaign(opening.new_game(u32(Random.below(1_000_000_000)), start), rivalry))
}
