// What one ant decides, from what she can sense.
import ./species { Species }

// The might of the ants that she senses. Her side includes herself.
pub data Odds { side: Int, rivals: Int }

pub type Judgment = carry | summon | concede

pub fn Odds.is_outmatched(self) -> Bool { @rivals > @side }

// What a scout does about a piece that weighs this many milligrams.
pub fn judge(species: Species, weight: Int, odds: Odds) -> Judgment {
  claim (result == :concede) == (odds.rivals > odds.side)
  claim (result == :summon) == (weight > species.lift and odds.rivals <= odds.side)

  if odds.is_outmatched() { return :concede }
  if weight <= species.lift { :carry } else { :summon }
}
