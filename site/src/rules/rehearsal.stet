// Tries moves on a copy of the game. The player's plans, the rivals' plans and their letters all
// rest on this.
import ./game { Game, Move }
import ./millers { Miller }
import ./valley { site_count }

// The game as it would be after one move, or none if that would be refused.
pub fn played(take game: Game, miller: Miller, move: Move) -> Game? {
  game.play(miller, move) catch _ { return none }
  game
}

// What comes of making some moves one after another. It ties a rehearsal to the real thing.
pub spec fn outcome(game: Game, miller: Miller, moves: [Move]) -> Game? {
  first = moves.first() else return game
  outcome(try played(game, miller, first), miller, moves[1..])
}

pub proof fn one_more_move(game: Game, miller: Miller, moves: [Move], last: Move) {
  claim outcome(game, miller, moves + [last]) == match outcome(game, miller, moves) {
    some(before) => outcome(before, miller, [last])
    none => none
  }

  if moves.first() is some(first) and played(game, miller, first) is some(next) {
    one_more_move(next, miller, moves[1..], last)
  }
}

// The game as it would be after some moves, or none if one of them would be refused.
pub fn rehearse(take game: Game, miller: Miller, moves: [Move]) -> Game? {
  claim result == outcome(old game, miller, moves)

  claim if result is some(after) {
    every site in 0..site_count {
      after.river[site] == (old game).river[site] or any move in moves { move.site() == site }
    }
  }

  // Nobody's moves give another miller a mill, or change one that they keep.
  claim if result is some(after) {
    every site in 0..site_count {
      after.river[site] is none
        or after.river[site]?.owner == miller
        or after.river[site] == (old game).river[site]
    }
  }

  claim if result is some(after) {
    after.almanac == old game.almanac and after.turn == old game.turn
  }

  for done, move in moves {
    invariant outcome(game, miller, moves[done..]) == outcome(old game, miller, moves)

    game = try played(game, miller, move)
  }

  game
}
