test "the header takes room above the square, unless it's wholly to the left of the buttons" {
  header = Rect { x: 10.0, y: 10.0, width: 188.0, height: 150.0 }
  toolbar = Rect { x: 206.0, y: 260.0, width: 352.0, height: 50.0 }
  expect around(header, toolbar, 320) == Margins { above: 0, below: 68, left: 206 }
  expect around(Rect { ..header, width: 548.0 }, toolbar, 320)
    == Margins { above: 168, below: 68, left: 0 }
}
