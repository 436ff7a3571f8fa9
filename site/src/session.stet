// The game that's being played, which is saved in the browser after every change.
import storage
import ./rules/campaign { Campaign }
import ./rules/earnings
import ./rules/game { Move, Refusal }
import ./rules/opening

live saved = storage.slot("campaign", Campaign(opening.new_game(1, :middle), :keen))

pub live current = @saved.value
pub live game = @current.game
pub live outputs = earnings.outputs(@game.river)

pub fn end_year() { @saved.change(campaign => campaign.end_year()) }

pub fn attempt(move: Move) -> Refusal? { @saved.change(campaign => campaign.attempt(move)) }
