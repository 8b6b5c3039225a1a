// A 24-hour clock: how its time advances, and which of its 28 bars each time lights.
part proofs/clock

pub const minutes_per_day = 1440

// A time of day, in minutes since midnight.
pub type Time = Int where 0 <= it < minutes_per_day

// A stretch of time. A clock can't tell one of a day or more from a shorter one.
pub type Minutes = Int where 0 <= it < minutes_per_day

pub type Digit = Int where 0 <= it <= 9

// A set of the clock's bars. Each digit has seven bits, starting at its Place's `shift`.
pub type Bars = u32

pub table Place | shift: Int {
  hour_tens     | 21
  hour_ones     | 14
  minute_tens   | 7
  minute_ones   | 0
}

pub table Segment | bit: Bars {
  top             | 0b1000000
  upper_right     | 0b0100000
  lower_right     | 0b0010000
  bottom          | 0b0001000
  lower_left      | 0b0000100
  upper_left      | 0b0000010
  middle          | 0b0000001
}

// All seven bars of one digit.
pub fn Place.bars(self) -> Bars {
  claim every bar: Bar { bar.is_in(result) == (bar.place == self) }

  0b1111111 << @shift
}

pub const minute_bars: Bars = (1 << 14) - 1
pub const hour_bars: Bars = minute_bars << 14

pub data Bar { place: Place, segment: Segment }

pub fn Bar.mask(self) -> Bars { @segment.bit << @place.shift }

pub fn Bar.is_in(self, bars: Bars) -> Bool { (bars & @mask()) != 0 }

// The segments that form a digit. The 6 and the 9 have tails, and the 7 has no hook.
pub table shape(digit: Digit) -> Bars {
  0 => 0b1111110
  1 => 0b0110000
  2 => 0b1101101
  3 => 0b1111001
  4 => 0b0110011
  5 => 0b1011011
  6 => 0b1011111
  7 => 0b1110000
  8 => 0b1111111
  9 => 0b1111011
}

// The bars that a clock with no faults lights at this time.
pub fn face(time: Time) -> Bars {
  hour = time / 60
  minute = time % 60
  (shape(hour / 10) << Place.hour_tens.shift)
    | (shape(hour % 10) << Place.hour_ones.shift)
    | (shape(minute / 10) << Place.minute_tens.shift)
    | (shape(minute % 10) << Place.minute_ones.shift)
}

pub fn later(time: Time, wait: Minutes) -> Time {
  claim result == time + wait or result == time + wait - minutes_per_day

  (time + wait) % minutes_per_day
}

// Waiting is the same as letting a clock tick, a minute at a time.
pub proof fn advances_like_a_clock(time: Time, wait: Minutes) {
  require wait + 1 < minutes_per_day
  claim later(time, 0) == time
  claim is_one_tick(later(time, wait), later(time, wait + 1))
}

spec fn is_one_tick(before: Int, after: Int) -> Bool {
  if before % 60 < 59 {
    return after / 60 == before / 60 and after % 60 == before % 60 + 1
  }

  after % 60 == 0 and after / 60 == if before / 60 == 23 { 0 } else { before / 60 + 1 }
}

// Writes a time as the clock shows it, such as "07:05".
pub fn format(time: Time) -> Text { "{(time / 60).zero_pad(2)}:{(time % 60).zero_pad(2)}" }

// Reads a time as the clock shows it, and in no other form.
pub fn parse(text: Str) -> Time? {
  claim every time: Time { (result == time) == spells(text, time) }

  [a, b, ':', c, d] = text.bytes else return none
  hour = (try a.to_digit(10)) * 10 + (try b.to_digit(10))
  minute = (try c.to_digit(10)) * 10 + (try d.to_digit(10))
  if hour < 24 and minute < 60 { hour * 60 + minute } else { none }
}

// The text is the time's four digits, with a colon in the middle.
spec fn spells(text: Str, time: Time) -> Bool {
  text.size == 5
    and text[0] == '0' + time / 600
    and text[1] == '0' + time / 60 % 10
    and text[2] == ':'
    and text[3] == '0' + time % 60 / 10
    and text[4] == '0' + time % 10
}
