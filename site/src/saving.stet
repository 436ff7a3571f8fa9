// Keeps the game and the player's plans in the browser, the same in every tab.
//
// They're saved apart, since drawing isn't a move, and two rules keep them in step:
// - A tab changes neither unless it's showing the newest game. `save_game` and `change_plans` check
//   that, and a claim in app.stet stops any other code from saving, apart from `start_over`.
// - Plans are saved only once their game is. That's decided in `save_plans`.
import storage
import widgets/toasts
import ./history
import ./rules/campaign { Campaign, Rivalry }
import ./rules/kept_plans { KeptPlans }
import ./rules/opening { Start }

live game_slot = storage.slot(
  "campaign",
  Campaign(opening.new_game(1, :middle), :keen),
  on.outside_change: catch_up_with_game(),
)

live plans_slot = storage.slot("plans", KeptPlans(), on.outside_change: catch_up_with_plans())

// The plans for a game that couldn't be saved. They stand in for those in the slot.
var held_plans: KeptPlans? = none

// How many times another tab has changed the game, or a plan.
pub var outside_changes = 0

pub live campaign = @game_slot.value
pub live plans = (@held_plans else @plans_slot.value).for_game(@campaign.game)

// A save that has failed leaves the old text in place, but the player has played on.
pub live is_unreadable = @game_slot.is_unreadable and not @game_slot.has_failed

// Saves what the player has made of the game that this tab is showing. If another tab has played
// on unheard, the player hasn't seen what they'd be changing, so this only catches up, and gives
// false.
pub fn save_game(next: Campaign) -> Bool {
  shown = copy @campaign
  is_newest = @game_slot.change(newest => {
    if newest != shown { return false }
    newest = next
    true
  })

  if is_newest { save_plans(it => it.follow(shown, next)) } else { say_it_has_moved_on() }
  is_newest
}

// Like `save_game`, this only catches up if another tab has played on unheard.
pub fn change_plans(make_change: pure fn(edit KeptPlans)) {
  shown = copy @campaign.game
  @game_slot.read_again()
  if @campaign.game != shown { return say_it_has_moved_on() }
  if @game_slot.has_failed { retry_saving_game() }
  save_plans(newest => {
    newest = newest.for_game(shown)
    make_change(edit newest)
  })
}

// Replaces the game and drops its plans, whatever another tab has saved. It makes the new game
// itself, so that no other can be saved this way.
pub fn start_over(start: Start, rivalry: Rivalry) {
  @game_slot.set(Campaign(opening.new_game(u32(Random.below(1_000_000_000)), start), rivalry))
  save_plans(it => it = KeptPlans(), is_new_game: true)
}

// There may be room by now. A change that changes nothing writes the game as this tab has it, but
// unlike `set`, it won't erase another tab's.
fn retry_saving_game() {
  @game_slot.change(_ => {})
}

// A reload has to give the game as it was last saved, with the plans that it had then. So while
// the game can't be saved, its plans are held back, even if there's room for them.
fn save_plans(make_change: pure fn(edit KeptPlans), is_new_game: Bool = false) {
  // If another tab has saved plans unheard, this runs `catch_up_with_plans`.
  @plans_slot.read_again()
  held = @held_plans.take()
  if @game_slot.has_failed {
    var next = held else @plans_slot.value
    make_change(edit next)
    @held_plans = next
  } else if is_new_game {
    // If this slot's last save failed, `change` would spare another tab's plans.
    @plans_slot.set(KeptPlans())
  } else {
    @plans_slot.change(newest => {
      newest = held else newest
      make_change(edit newest)
    })
  }
}

// Undo would erase the other tab's move.
fn catch_up_with_game() {
  history.clear()
  catch_up_with_plans()
}

// Whatever another tab has saved replaces the plans that this one was holding.
fn catch_up_with_plans() {
  @held_plans = none
  @outside_changes += 1
}

fn say_it_has_moved_on() {
  toasts.show("The game has moved on in another tab, so that wasn't done.", kind: :warning)
}
