import shading { Vec2 }
import ../sim/news { Deed }

fn event(species: Species, deed: Deed, weight: Int) -> Event {
  Event { tick: 0, species, deed, at: Vec2.zero(), weight }
}

test "the headlines are the last three events that matter" {
  events = [
    event(:sun, :hauls_home, 100),
    event(:strong, :takes_over(:quick), 2100),
    event(:quick, :withdraws(:rivals(12)), 2000),
    event(:quick, :summons, 900),
    event(:sun, :hauls_home, 99),
    event(:strong, :withdraws(:heat), 640),
  ]
  expect latest(events).map(headline => headline.text) == [
    "Strong ants take 2,100 mg from the quick ants.",
    "Quick ants withdraw from 2,000 mg, outmatched.",
    "Strong ants give up 640 mg to the heat.",
  ]
  expect latest(events[..1]) == [Headline { species: :sun, text: "Sun ants haul 100 mg home." }]
  expect latest([]).is_empty()
}
