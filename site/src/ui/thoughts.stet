// Says what the ant that the viewer is following has in mind.
import ../rules/crumbs { Crumbs }
import ../rules/judgment { Odds }
import ../sim/ant { Ant }
import ./standings { milligrams }

pub fn describe(ant: Ant, crumbs: Crumbs) -> Text {
  if ant.is_retreating() { return "She's outmatched, and retreats." }
  match ant.errand {
    :resting => "She's resting in the nest."
    :scouting(_) => "She's scouting for cake."
    :approaching(_) => "She smells cake, and goes to size it up."
    :carrying(id) => "She can manage {milligrams(crumbs.weight_of(id))} alone, and carries it home."
    :summoning(_) => "She can't lift what she found, and runs for help."
    :marching(_, _) => "She's answering a call for help."
    :gnawing(id) => "She's gnawing at a piece of {milligrams(crumbs.weight_of(id))}."
    :hauling(id) => "Her crew can lift {milligrams(crumbs.weight_of(id))}, and hauls it home."
    :warning(_, :heat) => "The stone was too hot, and she runs to tell the colony."
    :warning(_, :rivals(_)) => "She was driven off, and runs to tell the colony."
    :returning => if ant.fever > 0.5 {
      "She's too hot, and heads home."
    } else {
      "She's heading home."
    }
  }
}

// She soon outruns her rivals, so a retreat is told with the odds that caused it.
pub fn odds(ant: Ant) -> Text {
  if ant.is_retreating() { return compare(ant.alarm) }
  if ant.odds.rivals == 0 { "No rivals near" } else { compare(ant.odds) }
}

fn compare(might: Odds) -> Text { "Her side {might.side}, rivals {might.rivals}" }

// The caption never says that she's outmatched over odds that say otherwise.
pub proof fn lines_agree(ant: Ant, crumbs: Crumbs) {
  claim if describe(ant, crumbs) == "She's outmatched, and retreats." {
    any told: Odds {
      told.rivals > told.side and odds(ant) == "Her side {told.side}, rivals {told.rivals}"
    }
  }
}
