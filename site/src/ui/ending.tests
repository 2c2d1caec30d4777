test signed {
  148   => "+148"
  0     => "0"
  -1204 => "−1,204"
}

test heading {
  :win  => "You won"
  :draw => "It's a draw"
  :loss => "You lost"
}
