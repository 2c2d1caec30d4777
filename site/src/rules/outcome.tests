import shading { vec2 }
import ./crumbs { Piece }

fn with_scores(scores: [Int]) -> Crumbs {
  var crumbs = Crumbs()
  for species in Species.all {
    if scores[Int(species)] == 0 { continue }
    crumbs.bring_home(
      crumbs.drop(Piece { weight: scores[Int(species)], at: species.nest() }),
      species,
    )
  }

  crumbs
}

fn verdicts(crumbs: Crumbs) -> List<Verdict> { Species.all.map(backed => verdict(backed, crumbs)) }

test "those who share the top score draw, and cake on its way home counts for nobody" {
  var crumbs = with_scores([7000, 7000, 6999])
  crumbs.drop(Piece { weight: 300, at: Species.sun.nest() + vec2(2, 0) })
  expect verdicts(crumbs) == [:draw, :draw, :loss]
  expect Tally { species: :sun, score: crumbs.score(:sun), untouched: 6851 }.difference() == 148
}

test "a milligram wins, and a tie for second place is no draw" {
  expect verdicts(with_scores([7000, 7000, 7001])) == [:loss, :loss, :win]
  expect verdicts(with_scores([0, 0, 0])) == [:draw, :draw, :draw]
}
