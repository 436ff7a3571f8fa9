// A game as the player meets it, with rivals who move between years, write letters and take
// offense.
import json { Json }
import ./chronicle { Entry }
import ./earnings { income, outputs }
import ./game { Game, Move, Refusal }
import ./millers { Amounts, Miller }
import ./player_plan { PlayerPlan }
import ./proposal { Proposal }
import ./rehearsal
import ./rival_plan
import ./river { River, dam_height, setting }
import ./valley { all_sites, site_count }

// In any two years, each rival carries out this many plans at most.
pub table Rivalry | title: Str | plans: Int | character: Str {
  sleepy          | "Sleepy"   | 1          | "they build every other year"
  keen            | "Keen"     | 2          | "they build once a year"
  ruthless        | "Ruthless" | 6          | "they build up to three times a year"
}

pub Rivalry is Json

// Moves that a rival will make if the player agrees. This is all that's saved of a letter, and a
// Proposal has the figures that are worked out from it.
pub data Letter { writer: Miller, moves: List<Move> }
pub Letter is Json

pub type Campaign {
  pub readonly game: Game,
  pub readonly rivalry: Rivalry,
  // Others read this through `proposal`, which checks it.
  letter: Letter? = none,
  // Those who have turned the player down, and will hear no other offer of damages this year.
  pub readonly offended: List<Miller> = [],
  pub readonly entries: List<Entry> = [],
  // Every miller's fortune as each year began.
  pub readonly fortunes: List<Amounts>,
}
  // Only a new year mends an offense.
  claim every method except [end_year] {
    every neighbor in old @offended { @offended.has(neighbor) }
  }
  // Only an answer makes a friend, or loses one.
  claim every method except [answer] { @game.friends == old @game.friends }

pub Campaign is Json

pub fn Campaign.new(take game: Game, rivalry: Rivalry) -> Campaign {
  Campaign { fortunes: [fortunes_in(game)], game, rivalry }
}

fn fortunes_in(game: Game) -> Amounts { Miller.all.map(miller => game.fortune(miller)) }

// The player has the same mills as before, and each has all the fall that it had.
spec fn spares_your_mills(before: River, after: River) -> Bool {
  every site in 0..site_count {
    if before[site]?.owner == :you or after[site]?.owner == :you {
      after[site] == before[site] and setting(after, site).fall >= setting(before, site).fall
    }
  }
}

// No dam has risen into the player's fall.
spec fn keeps_clear(before: River, after: River) -> Bool {
  every site in 0..site_count {
    (after[site] == before[site] or (before[site]?.owner != :you and after[site]?.owner != :you))
      and (dam_height(after[site]) <= dam_height(before[site])
        or not rival_plan.takes_your_fall(before, site, dam_height(after[site])))
  }
}

proof fn keeping_clear_spares_you(before: River, after: River) {
  claim if keeps_clear(before, after) { spares_your_mills(before, after) }
}

// Makes a move for the player, or says why not. An offer that's too low offends the neighbor.
pub fn Campaign.attempt(edit self, move: Move) -> Refusal? {
  spec is_unheard = move is :build(_, _, payments)
    and any neighbor in old @offended { payments[Int(neighbor)] > 0 }
  claim (result is none) == (old @game.allows(:you, move) and not is_unheard)
  claim if result is none {
    @game == rehearsal.played(old @game, :you, move)
  } else {
    identical(@game, old @game)
  }

  // Whoever turns the player down is offended, and nobody else is.
  claim every neighbor: Miller {
    @offended.has(neighbor) == (old @offended.has(neighbor) or result == Refusal.declined(neighbor))
  }

  // Whatever the player then offers, no work that needs consent can cost that neighbor a dollar.
  claim if result is none
      and move is :build(site, design, _)
      and old @game.needs_consent(site, design) {
    every neighbor in old @offended {
      neighbor == :you or (old @game).loss_to(neighbor, @game.river) == 0
    }
  }

  if move is :build(_, _, payments)
      and @offended.first_where(it => payments[Int(it)] > 0) is some(neighbor) {
    return :declined(neighbor)
  }

  @play(:you, move) catch refusal {
    if refusal is :declined(neighbor) { @offended.push(neighbor) }
    return refusal
  }

  // The river has changed, so a letter's figures would no longer hold.
  @letter = none
  none
}

// Makes all of a plan's moves for the player, or else none of them, and says why not.
pub fn Campaign.attempt_plan(edit self, plan: PlayerPlan, payments: Amounts) -> Refusal? {
  spec stepped = rehearsal.outcome(old @game, :you, plan.steps(old @game, payments))
  spec is_unheard = plan.builds(old @game.river)
    and any neighbor in old @offended { payments[Int(neighbor)] > 0 }
  claim (result is none) == (stepped is not none and not is_unheard)
  claim if result is none {
    @game == stepped
  } else {
    identical(self, Campaign { ..old self, offended: @offended })
  }

  // Whoever turns the player down is offended, and nobody else is.
  claim every neighbor: Miller {
    @offended.has(neighbor) == (old @offended.has(neighbor) or result == Refusal.declined(neighbor))
  }

  steps = plan.steps(@game, payments)
  var trial = copy self
  for done, move in steps {
    invariant rehearsal.outcome(trial.game, :you, steps[done..]) == stepped
    invariant every neighbor: Miller { trial.offended.has(neighbor) == @offended.has(neighbor) }
    invariant if done == steps.size { not is_unheard }

    if trial.attempt(move) is some(refusal) {
      @offended = trial.offended
      return refusal
    }
  }

  self = trial
  none
}

fn Campaign.play(edit self, miller: Miller, move: Move) {
  claim succeeds == old @game.allows(miller, move)
  claim if fails { identical(self, old self) }
  claim if succeeds { @game == rehearsal.played(old @game, miller, move) }

  entry = chronicle.entry(@game, miller, move)
  @game.play(miller, move)
  @entries.push(entry)
}

fn Campaign.make_rival_move(edit self, rival: Miller, move: Move) {
  proved require @game.allows(rival, move)

  @play(rival, move) catch _ { panic("a rehearsed move was refused") }
}

fn Campaign.make_rival_moves(edit self, rival: Miller, moves: [Move]) {
  proved require rehearsal.outcome(@game, rival, moves) is not none
  claim @game == rehearsal.outcome(old @game, rival, moves)
  claim @game.turn == old @game.turn

  spec is_unasked = rival != :you and not rival_plan.needs_your_consent(old @game, moves)
  claim if is_unasked {
    spares_your_mills(old @game.river, @game.river) and @game.purse(:you) == old @game.purse(:you)
  }

  // No move is refused. Only a purse or a payment that's too large for 64 bits could panic.
  claim never panics except [
    prelude.Slice.sum,
    game.Game.obstacle,
    game.Game.receive,
    game.Game.buy_out,
    game.Game.pull_down,
  ]

  for done, move in moves {
    invariant rehearsal.outcome(@game, rival, moves[done..])
      == rehearsal.outcome(old @game, rival, moves)
    invariant if is_unasked {
      keeps_clear(old @game.river, @game.river) and @game.purse(:you) == old @game.purse(:you)
    }

    @make_rival_move(rival, move)
  }

  proof keeping_clear_spares_you(old @game.river, @game.river)
}

// Everyone is paid, and then the rivals make their moves for the new year.
pub fn Campaign.end_year(edit self) {
  // The player gets the year's income, and whatever else a rival wants of them waits in a letter.
  claim spares_your_mills(old @game.river, @game.river)
  claim if not old @game.is_over() {
    @game.turn == old @game.turn + 1
      and @offended.is_empty()
      and @game.purse(:you)
        == old @game.purse(:you) + old income(outputs(@game.river), :you, @game.year())
  }

  if @game.is_over() { return }
  @game.end_year()
  @fortunes.push(fortunes_in(@game))
  @offended = []
  @letter = none
  if @game.is_over() { return }

  // The rivals take turns to go last. Only the last may write, so that nothing changes between the
  // letter and its answer.
  rivals = millers.rivals()
  for order in 0..rivals.size {
    @take_turn(rivals[(order + @game.turn) % rivals.size], order == rivals.size - 1)
  }
}

fn Campaign.take_turn(edit self, rival: Miller, may_write: Bool) {
  proved require rival != :you and not @game.is_over()
  claim spares_your_mills(old @game.river, @game.river)
  claim @game.purse(:you) == old @game.purse(:you) and @game.turn == old @game.turn

  for site in all_sites {
    invariant keeps_clear(old @game.river, @game.river)

    if rival_plan.is_drowned(@game, rival, site) { @make_rival_move(rival, :pull_down(site)) }
  }

  proof keeping_clear_spares_you(old @game.river, @game.river)
  is_busy_year = (@game.turn + Int(rival)) % 2 == 0
  for _ in 0..(@rivalry.plans + (if is_busy_year { 1 } else { 0 })) / 2 {
    invariant spares_your_mills(old @game.river, @game.river)

    plan = rival_plan.best_plan(@game, rival, may_ask_you: may_write) else return
    if rival_plan.needs_your_consent(@game, plan.moves) {
      @letter = Letter { writer: rival, moves: plan.moves }
      return
    }

    @make_rival_moves(rival, plan.moves)
  }
}

// What the letter that's waiting proposes. One that was saved under older rules is withdrawn if it
// pays anyone too little.
pub fn Campaign.proposal(self) -> Proposal? {
  letter = try @letter
  Proposal.of(@game, letter.writer, letter.moves)
}

// A writer who is agreed with is the player's friend. One who is turned down isn't, and does the
// next best thing.
pub fn Campaign.answer(edit self, agrees: Bool) {
  // Agreeing gives just the game that the letter showed.
  claim if agrees and old @proposal() is some(shown) { @game == shown.agreed }

  // The writer is a friend just if the player agrees, and every other friendship stays as it was.
  claim if old @proposal() is some(shown) {
    every miller: Miller {
      @game.is_friend(miller)
        == (if miller == shown.writer { agrees } else { old @game.is_friend(miller) })
    }
  }

  // A letter is answered once, and one that's withdrawn isn't answered at all.
  claim if old @proposal() is none { identical(self, old self) } else { @letter is none }
  claim if not agrees {
    spares_your_mills(old @game.river, @game.river) and @game.purse(:you) == old @game.purse(:you)
  }

  proposal = @proposal() else return
  @letter = none
  if agrees {
    @make_rival_moves(proposal.writer, proposal.moves)
  } else if rival_plan.best_plan(@game, proposal.writer) is some(plan) {
    // A letter that was saved under older rules can ask for work that's now free.
    is_what_was_refused =
      rehearsal.rehearse(@game, proposal.writer, plan.moves)?.river == proposal.agreed.river
    if not is_what_was_refused { @make_rival_moves(proposal.writer, plan.moves) }
  }

  @game = @game.with_friend(proposal.writer, agrees)
}
