// How the reports write the simulation's numbers. Each is rounded down, so that a day with any time
// lost never shows as 24:00.
import time { TimeOfDay }
import ./curve { Milli }
import ./routine { day_ms }

// Writes thousandths as a number with 1 to 3 places.
pub fn fixed(thousandths: Int, places: Int) -> Text {
  rounded = thousandths.round_down(10.pow(3 - places))
  text = Milli.units(rounded).text()
  copy text[..text.size - (3 - places)]
}

// Writes a number as the study gave it.
pub fn exact(number: Milli) -> Text { number.text().without_trailing_zeros() }

pub fn percent(level: Int) -> Text { "{fixed(level, 1)}%" }

pub fn volts(millivolts: Int?) -> Text? { fixed(try millivolts, 3) }

pub fn time_of_day(ms: Int) -> Text {
  if ms == day_ms { "24:00:00" } else { "{TimeOfDay.from_ms_since_midnight(ms)}" }
}

pub fn hours(ms: Int) -> Text { "{ms / 3_600_000}:{(ms / 60_000 % 60).zero_pad(2)}" }

// The first two rows of a table whose columns each have a heading of two lines.
pub fn header(headings: [(Str, Str)]) -> List<List<Text>> {
  [headings.map(heading => heading.0), headings.map(heading => heading.1)]
}

test fixed {
  12_345, 1 => "12.3"
  12_999, 2 => "12.99"
  5, 3      => "0.005"
  -1250, 1  => "-1.3"
}

test hours {
  86_400_000 => "24:00"
  86_399_999 => "23:59"
  300_000    => "0:05"
}

test time_of_day {
  0          => "00:00:00"
  86_399_999 => "23:59:59.999"
  86_400_000 => "24:00:00"
}
