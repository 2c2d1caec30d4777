import shading { vec2 }

const piece = Piece { weight: 500, at: vec2(10, 10) }

test "the same deed at the same place is news once a second, and is forgotten after twelve" {
  var news = News()
  news.add(0, :quick, :summons, piece)
  news.add(59, :quick, :summons, piece)
  news.add(59, :sun, :summons, piece)
  news.add(60, :quick, :summons, piece)
  expect news.events.map(event => event.tick) == [0, 59, 60]

  news.forget(12 * 60 + 59)
  expect news.events.map(event => event.tick) == [60]
}
