// The game that's being played and the player's plans for it, which are saved in the browser after
// every change.
import storage
import extra/undo { History }
import widgets/toasts
import ./rules/campaign { Campaign, Rivalry }
import ./rules/earnings
import ./rules/game { Move, Refusal }
import ./rules/millers { Amounts }
import ./rules/opening { Start }
import ./rules/kept_plans { KeptPlans }
import ./rules/site_plan { SitePlan }
import ./rules/valley { Site }

var history = History<Campaign>.new()

// How many times another tab has changed the game, or a plan.
pub var outside_changes = 0

live saved = storage.slot(
  "campaign",
  Campaign(opening.new_game(1, :middle), :keen),
  on.outside_change: catch_up(),
)

live saved_plans = storage.slot("plans", KeptPlans(), on.outside_change: catch_up_with_plans())

// The plans for a game that couldn't be saved. The saved plans belong with the saved game, so these
// wait until their own game is saved, even if there's room for them.
var waiting_plans: KeptPlans? = none

pub live current = @saved.value
pub live game = @current.game
pub live plans = (@waiting_plans else @saved_plans.value).for_game(@game)
pub live proposal = @current.proposal()
pub live outputs = earnings.outputs(@game.river)
pub live income = earnings.income(@outputs, :you, @game.year())
pub live can_undo = @history.can_undo()

// A save that has failed leaves the old text in place, but the player has played on.
pub live is_unreadable = @saved.is_unreadable and not @saved.has_failed

fn catch_up() {
  @history.clear()
  catch_up_with_plans()
}

fn catch_up_with_plans() {
  @waiting_plans = none
  @outside_changes += 1
}

fn say_it_has_moved_on() {
  toasts.show("The game has moved on in another tab, so that wasn't done.", kind: :warning)
}

// Saves what the player has made of the game that this tab is showing. If another tab has played on
// unheard, the player hasn't seen what they'd be changing, so this only catches up, and gives
// false.
fn save(next: Campaign) -> Bool {
  shown = copy @current
  is_newest = @saved.change(newest => {
    if newest != shown { return false }
    newest = next
    true
  })

  if is_newest { save_plans(it => it.follow(shown, next)) } else { say_it_has_moved_on() }
  is_newest
}

// Changes the plans, and saves them if their game is saved. Plans that another tab has saved, even
// unheard, replace any that are waiting.
fn save_plans(make_change: pure fn(edit KeptPlans)) {
  @saved_plans.read_again()
  waiting = @waiting_plans.take()
  if @saved.has_failed {
    var next = waiting else @saved_plans.value
    make_change(edit next)
    @waiting_plans = next
  } else {
    @saved_plans.change(newest => {
      newest = waiting else newest
      make_change(edit newest)
    })
  }
}

// Like `save`, this only catches up if another tab has played on unheard.
fn change_plans(make_change: pure fn(edit KeptPlans)) {
  shown = copy @game
  @saved.read_again()
  if @game != shown { return say_it_has_moved_on() }

  // There may be room for the game by now. Unlike `set`, this won't erase another tab's.
  if @saved.has_failed {
    @saved.change(_ => {})
  }

  save_plans(newest => {
    newest = newest.for_game(shown)
    make_change(edit newest)
  })
}

pub fn keep_plan(plan: SitePlan) { change_plans(it => it.keep(plan)) }

pub fn discard_plan(site: Site) { change_plans(it => it.discard(site)) }

pub fn end_year() {
  var next = copy @current
  next.end_year()
  if save(next) { @history.clear() }
}

pub fn buy_out(site: Site) { attempt(:buy_out(site)) }

pub fn pull_down(site: Site) { attempt(:pull_down(site)) }

fn attempt(move: Move) {
  before = copy @current
  var next = copy before
  if next.attempt(move) is none and save(next) { @history.record(before) }
}

// Gives the reason, if the rules or a neighbor refuse the plan.
pub fn carry_out(plan: SitePlan, payments: Amounts) -> Refusal? {
  before = copy @current
  var next = copy before
  refusal = next.attempt_plan(plan, payments)
  if not save(next) { return none }
  if refusal is none { discard_plan(plan.site) }

  // An offer stands, or the player could find a neighbor's lowest price at no risk.
  if payments.sum() > 0 or refusal is some(:declined(_)) {
    @history.clear()
  } else if refusal is none {
    @history.record(before)
  }

  refusal
}

pub fn take_back() {
  var earlier = copy @current
  if @history.undo(edit earlier) { _ = save(earlier) }
}

pub fn answer(agrees: Bool) {
  var next = copy @current
  next.answer(agrees)
  _ = save(next)
}

pub fn start_over(start: Start, rivalry: Rivalry) {
  @history.clear()
  @saved.set(Campaign(opening.new_game(u32(Random.below(1_000_000_000)), start), rivalry))
  if @saved.has_failed {
    @waiting_plans = KeptPlans()
  } else {
    @waiting_plans = none
    @saved_plans.set(KeptPlans())
  }
}
