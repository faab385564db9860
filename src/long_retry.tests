fn gives_up(retry: Duration, election_timeout: Duration) -> Duration? {
  give_up_after(Timing { retry }, election_timeout)
}

test gives_up {
  64s, 4s      => none
  64_001ms, 4s => 64s
  2m, 100s     => 100s
  2m, 2m       => none
}

fn skips(retry: Duration, stuck_for: Duration) -> Bool { skips_relays(Timing { retry }, stuck_for) }

test skips {
  30s, 64s         => true
  29_999_999us, 1h => false
  1h, 63_999_999us => false
}
