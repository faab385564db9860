test parse_duration {
  "0s"                    => 0s
  "1.5s"                  => 1500ms
  "250us"                 => 250us
  "2m"                    => 120s
  "1h"                    => 60m
  "5"                     => none
  "-1s"                   => none
  "1.2.3s"                => none
  "é"                     => none
  "99999999999999999999h" => none
}

test parse_rate {
  "9.6kbit"  => 9600
  "1000Gbit" => 1_000_000_000_000
  "1001Gbit" => none
  "0bit"     => none
  "5MB"      => none
}

test "a percentage is a chance" {
  expect parse_percent("50%") == 0.5 and parse_percent("100%") == 1.0
  expect parse_percent(each("101%", "5")) is none
}

test "a rate reads back as it's printed" (rate: Rate) {
  expect parse_rate(format_rate(rate)) == rate
}
