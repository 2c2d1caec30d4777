// Puts the news into words.
import ../sim/news { Event }
import ../rules/species { Species }
import ./standings { milligrams, name }

// Squabbles over anything lighter are too common to be news.
const lightest_newsworthy = 100
const most_headlines = 3

pub data Headline { species: Species, text: Text }

// The latest few, oldest first. Calls for help are left to the picture.
pub fn latest(events: [Event]) -> List<Headline> {
  all = events
    .filter(event => event.weight >= lightest_newsworthy)
    .filter_map(event => Headline { species: event.species, text: try describe(event) })
  all[max(all.size - most_headlines, 0)..]
}

fn describe(event: Event) -> Text? {
  (who, what) = (name(event.species), milligrams(event.weight))
  match event.deed {
    :summons => none
    :takes_over(rival) => "{who} take {what} from the {name(rival).lower_ascii()}."
    :withdraws(:heat) => "{who} give up {what} to the heat."
    :withdraws(:rivals(_)) => "{who} withdraw from {what}, outmatched."
    :hauls_home => "{who} haul {what} home."
  }
}
