// What one ant decides, from what she can sense.
import ./species { Species }

// The might of the ants that she senses. Her side includes herself.
pub data Odds { side: Int, rivals: Int }

pub type Verdict = carry | summon | concede

pub fn Odds.is_outmatched(self) -> Bool { @rivals > @side }

// A scout's verdict on a piece that weighs this many milligrams.
pub fn judge(species: Species, weight: Int, odds: Odds) -> Verdict {
  claim (result == :concede) == (odds.rivals > odds.side)
  claim (result == :summon) == (weight > species.lift and odds.rivals <= odds.side)

  // She never tries a load that's beyond her, and never gives up food that nobody contests.
  claim if result == :carry { weight <= species.lift }
  claim if odds.rivals == 0 and odds.side >= 0 { result != :concede }

  if odds.is_outmatched() { return :concede }
  if weight <= species.lift { :carry } else { :summon }
}
