// The game that's being played, the player's moves in it, and which of those Undo can take back.
import ./history
import ./rules/campaign { Rivalry }
import ./rules/earnings
import ./rules/game { Move, Refusal }
import ./rules/millers { Amounts }
import ./rules/opening { Start }
import ./rules/player_plan { PlayerPlan }
import ./rules/valley { Site }
import ./saving

pub live current = saving.campaign
pub live plans = saving.plans
pub live game = @current.game
pub live proposal = @current.proposal()
pub live outputs = earnings.outputs(@game.river)
pub live income = earnings.income(@outputs, :you, @game.year())

pub fn keep_plan(plan: PlayerPlan) { saving.change_plans(it => it.keep(plan)) }

pub fn discard_plan(site: Site) { saving.change_plans(it => it.discard(site)) }

pub fn end_year() {
  var next = copy @current
  next.end_year()
  if saving.save_game(next) { history.clear() }
}

pub fn buy_out(site: Site) { attempt(:buy_out(site)) }

pub fn pull_down(site: Site) { attempt(:pull_down(site)) }

fn attempt(move: Move) {
  before = copy @current
  var next = copy before
  if next.attempt(move) is none and saving.save_game(next) { history.record(before) }
}

// A plan that the rules or a neighbor refuse has a reason. One from a tab that had fallen behind
// was never put to them.
pub type PlanResult = done | refused(Refusal) | tab_was_behind

pub fn carry_out(plan: PlayerPlan, payments: Amounts) -> PlanResult {
  before = copy @current
  var next = copy before
  refusal = next.attempt_plan(plan, payments)
  if not saving.save_game(next) { return :tab_was_behind }
  if refusal is none { discard_plan(plan.site) }

  // An offer stands, or the player could find a neighbor's lowest price at no risk.
  if payments.sum() > 0 or refusal is some(:declined(_)) {
    history.clear()
  } else if refusal is none {
    history.record(before)
  }

  if refusal is some(reason) { :refused(reason) } else { :done }
}

pub fn take_back() {
  if history.step_back(@current) is some(earlier) { _ = saving.save_game(earlier) }
}

pub fn answer(agrees: Bool) {
  var next = copy @current
  next.answer(agrees)
  _ = saving.save_game(next)
}

pub fn start_over(start: Start, rivalry: Rivalry) {
  history.clear()
  saving.start_over(start, rivalry)
}
