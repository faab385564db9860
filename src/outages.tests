import ./scenario as scenarios

const line = "towers hq a b\nlink hq a 1Mbit 1ms\nlink b a 1Mbit 1ms\nrun 9s\ndeadline 1s"

fn in_line(faults: Str) -> Scenario { scenarios.parse("{line}\n{faults}") }

test "an outage follows the faults at its moment, and only its own later repairs are dropped" {
  kept = """
    at 5s restart hq
    at 2s restart b
    at 1s mend a b
    at 5s crash b
    at 5s slow b 1s
    at 5s mend hq a
    """
  (restart, mend) = ("at 2000001us restart b", "at 5s mend a b")
  (outage, faults) = each(
    (Outage.crash(2), "{mend}\nat 2s crash b"),
    (Outage.cut(1), "{restart}\nat 2s cut a b"),
    (Outage.site(2), "at 2s crash b\nat 2s cut a b"),
  )
  expect with_outage(in_line("{kept}\n{restart}\n{mend}"), outage, 2s)
    == in_line("{kept}\n{faults}")
}

fn together_after(outage: Outage, faults: Str) -> Size {
  Survey(in_line(faults), 2s).examine(outage, seed: 1).together
}

test together_after {
  :crash(1), ""                               => 2
  :site(1), ""                                => 1
  :cut(0), "at 1s slow b 1h"                  => 2
  :cut(0), "at 9s crash b"                    => 1
  :cut(0), "at 9000001us crash b"             => 2
  :cut(0), "at 5s restart b\nat 1s crash b"   => 2
  :cut(0), "at 2s mend hq a\nat 3s mend hq a" => 2
}
