test judge {
  :quick, 10, Odds { side: 1, rivals: 0 }   => :carry
  :quick, 11, Odds { side: 1, rivals: 0 }   => :summon
  :strong, 11, Odds { side: 6, rivals: 0 }  => :carry

  // She stands her ground on a tie.
  :strong, 900, Odds { side: 6, rivals: 6 } => :summon
  :strong, 900, Odds { side: 6, rivals: 7 } => :concede
  :sun, 1, Odds { side: 2, rivals: 3 }      => :concede
}
