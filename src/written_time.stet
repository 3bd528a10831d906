// A time of day as a study gives it. The simulation cuts it to the millisecond, but the digits
// after that still say which of two times is later.
import time { TimeOfDay }

pub type WrittenTime { written: Text, pub readonly cut: TimeOfDay }

pub WrittenTime is Shown {
  fn text(self) -> Text { @written }
}

pub WrittenTime is FromText {
  misfit = "must be a time of day, such as 09:30"

  fn read(text: Str) -> WrittenTime? {
    WrittenTime { written: text, cut: try TimeOfDay.parse(text) }
  }
}

pub fn WrittenTime.ms_since_midnight(self) -> Int { @cut.ms_since_midnight() }

// With no zeros at the end, these are in the same order as the fractions that they stand for.
fn WrittenTime.digits_cut_off(self) -> Str {
  (@written.slice("00:00:00.000".size, @written.size) else "").trim_end_chars("0")
}

// Says that `end` is later, but that cutting would make the two equal, which means a whole day.
pub fn WrittenTime.is_just_before(self, end: WrittenTime) -> Bool {
  @cut == end.cut and @digits_cut_off() < end.digits_cut_off()
}
