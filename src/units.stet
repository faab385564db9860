// Quantities as a scenario writes them, such as 1.5s, 128kbit and 2%.
import ./network { Rate, max_bits_per_second }

const number_bytes = ascii_set("0123456789.")

// About 35 years, which leaves Durations room to add and multiply.
pub const max_micros = 1 << 50

// A time that a scenario can name.
pub type Span = Duration where 0s <= it <= max_micros * 1us

fn split_number(word: Str) -> (F64, Str)? {
  end = word.bytes.skip(0, number_bytes)
  (try word[..end].to_float(), word[end..])
}

table micros_in(unit: Str) -> F64? {
  "us" => 1.0
  "ms" => 1e3
  "s"  => 1e6
  "m"  => 60e6
  "h"  => 3600e6
  else => none
}

table bits_in(unit: Str) -> F64? {
  "bit"  => 1.0
  "kbit" => 1e3
  "Mbit" => 1e6
  "Gbit" => 1e9
  else   => none
}

pub fn parse_duration(word: Str) -> Span? {
  (number, unit) = try split_number(word)
  micros = try (number * try micros_in(unit)).round().to_int(0, max_micros)
  micros * 1us
}

pub fn parse_rate(word: Str) -> Rate? {
  (number, unit) = try split_number(word)
  Rate.of(try (number * try bits_in(unit)).round().to_int(1, max_bits_per_second))
}

// Returns a chance from 0 to 1.
pub fn parse_percent(word: Str) -> F64? {
  (number, unit) = try split_number(word)
  if unit == "%" and number <= 100 { number / 100 } else { none }
}

pub fn format_rate(rate: Rate) -> Text {
  if rate >= 1_000_000_000 { return "{F64(rate) / 1e9}Gbit" }
  if rate >= 1_000_000 { return "{F64(rate) / 1e6}Mbit" }
  if rate >= 1000 { "{F64(rate) / 1e3}kbit" } else { "{rate}bit" }
}
