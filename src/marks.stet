// An athlete's season mark, and how it's written.
import sql { Row }

const per_second = 100
const per_minute = 60 * per_second

// Up to 999:59.99.
pub type Hundredths = Int where 1 <= it < 1000 * per_minute

// `no_time` is for an athlete who hasn't run the event this season, and is written NT.
pub type Mark = time(Hundredths) | no_time

// Marks are seeded in the order of this number, and are identical if it's the same.
pub fn Mark.sort_key(self) -> Int {
  match self {
    :time(hundredths) => hundredths
    :no_time => 1000 * per_minute
  }
}

// A faster time ranks ahead of a slower one, and any time ahead of none.
pub proof fn sort_keys_follow_times(a: Mark, b: Mark) {
  claim (a.sort_key() == b.sort_key()) == (a == b)
  claim if a is :time(first) and b is :time(second) {
    (a.sort_key() < b.sort_key()) == (first < second)
  }

  claim if a is :time(_) and b is :no_time { a.sort_key() < b.sort_key() }
}

pub Mark is Shown {
  fn text(self) -> Text {
    :time(hundredths) = self else return "NT"
    (minutes, seconds) = (hundredths / per_minute, hundredths % per_minute / per_second)
    fraction = (hundredths % per_second).zero_pad(2)
    if minutes == 0 { "{seconds}.{fraction}" } else { "{minutes}:{seconds.zero_pad(2)}.{fraction}" }
  }
}

pub Mark is FromText {
  misfit = "must be a time to the hundredth, such as 10.85 or 1:58.40, or NT"

  fn read(text: Str) -> Mark? {
    if text == "NT" { return :no_time }
    (clock, fraction) = text.cut('.')
    hundredths = (try read_seconds(clock)) * per_second + (try read_fraction(fraction else "0"))
    :time(try Hundredths.of(hundredths))
  }
}

pub Mark is Row

// Reads "75" or "1:15".
fn read_seconds(clock: Str) -> Int? {
  (first, rest) = clock.cut(':')
  second = rest else return read_digits(first, 5)
  (minutes, seconds) = (try read_digits(first, 3), try read_digits(second, 2))
  if second.size == 2 and seconds < 60 { minutes * 60 + seconds } else { none }
}

// Reads what follows the point, where "8" is 80 hundredths.
fn read_fraction(fraction: Str) -> Int? {
  number = try read_digits(fraction, 2)
  if fraction.size == 1 { number * 10 } else { number }
}

fn read_digits(digits: Str, most: Int) -> Int? {
  if digits.size > most { return none }
  Int(try digits.to_u64())
}
