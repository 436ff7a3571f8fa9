// A game as the player meets it, with rivals who move between years, write letters and take
// offense.
import json { Json }
import ./chronicle { Entry }
import ./game { Game, Move, Refusal }
import ./millers { Amounts, Miller }
import ./planner
import ./proposal { Proposal }

// In any two years, each rival carries out this many plans at most.
pub table Rivalry | title: Str | plans: Int | character: Str {
  sleepy          | "Sleepy"   | 1          | "they build every other year"
  keen            | "Keen"     | 2          | "they build once a year"
  ruthless        | "Ruthless" | 6          | "they build up to three times a year"
}

pub Rivalry is Json

// Moves that a rival will make if the player agrees.
pub data Letter { writer: Miller, moves: List<Move> }
pub Letter is Json

pub type Campaign {
  pub readonly game: Game,
  pub readonly rivalry: Rivalry,
  // Others read this through `proposal`, which checks it.
  letter: Letter? = none,
  // Those who have turned the player down, and will hear no other offer of damages this year.
  pub readonly offended: List<Miller> = [],
  pub readonly entries: List<Entry> = [],
  // Every miller's fortune as each year began.
  pub readonly fortunes: List<Amounts>,
}

pub Campaign is Json

pub fn Campaign.new(take game: Game, rivalry: Rivalry) -> Campaign {
  Campaign { fortunes: [fortunes_in(game)], game, rivalry }
}

fn fortunes_in(game: Game) -> Amounts { Miller.all.map(miller => game.fortune(miller)) }

// Makes a move for the player, or says why not. An offer that's too low offends the neighbor.
pub fn Campaign.attempt(edit self, move: Move) -> Refusal? {
  if move is :build(_, _, payments)
      and @offended.first_where(it => payments[Int(it)] > 0) is some(neighbor) {
    return :declined(neighbor)
  }

  @play(:you, move) catch refusal {
    if refusal is :declined(neighbor) { @offended.push(neighbor) }
    return refusal
  }

  // The river has changed, so a letter's figures would no longer hold.
  @letter = none
  none
}

fn Campaign.play(edit self, miller: Miller, move: Move) {
  entry = chronicle.entry(@game, miller, move)
  @game.play(miller, move)
  @entries.push(entry)
}

fn Campaign.carry_out(edit self, rival: Miller, moves: [Move]) {
  for move in moves {
    @play(rival, move) catch _ { panic("a rehearsed move was refused") }
  }
}

// Everyone is paid, and then the rivals make their moves for the new year.
pub fn Campaign.end_year(edit self) {
  if @game.is_over() { return }
  @game.end_year()
  @fortunes.push(fortunes_in(@game))
  @offended = []
  @letter = none
  if @game.is_over() { return }

  // The rivals take turns to go last. Only the last may write, so that nothing changes between the
  // letter and its answer.
  rivals = millers.rivals()
  for order in 0..rivals.size {
    @take_turn(rivals[(order + @game.turn) % rivals.size], order == rivals.size - 1)
  }
}

fn Campaign.take_turn(edit self, rival: Miller, may_write: Bool) {
  @carry_out(rival, planner.drowned_sites(@game, rival).map(site => Move.pull_down(site)))
  is_busy_year = (@game.turn + Int(rival)) % 2 == 0
  for _ in 0..(@rivalry.plans + (if is_busy_year { 1 } else { 0 })) / 2 {
    plan = planner.best_plan(@game, rival, may_ask_you: may_write) else return
    if planner.needs_your_consent(@game, plan.moves) {
      @letter = Letter { writer: rival, moves: plan.moves }
      return
    }

    @carry_out(rival, plan.moves)
  }
}

// What the letter that's waiting proposes. One that was saved under older rules is withdrawn if it
// pays anyone too little.
pub fn Campaign.proposal(self) -> Proposal? {
  letter = try @letter
  Proposal.of(@game, letter.writer, letter.moves)
}

// A writer who is turned down does the next best thing.
pub fn Campaign.answer(edit self, agrees: Bool) {
  letter = @proposal() else return
  @letter = none
  if agrees {
    @carry_out(letter.writer, letter.moves)
  } else if planner.best_plan(@game, letter.writer) is some(plan) {
    // A letter that was saved under older rules can ask for work that's now free.
    if planner.rehearse(@game, letter.writer, plan.moves)?.river == letter.agreed.river { return }
    @carry_out(letter.writer, plan.moves)
  }
}
