// How the clock's bars are laid out as bits, for the proofs in other modules.
part of clock

// A bar is a single bit, so sets of them can be reasoned about a bar at a time.
pub proof fn is_one_bit(bar: Bar, first: Bars, second: Bars) {
  claim bar.is_in(first & second) == (bar.is_in(first) and bar.is_in(second))
  claim bar.is_in(first & ~second) == (bar.is_in(first) and not bar.is_in(second))
}

// The minute digits show nothing but the minute, and the hour digits nothing but the hour.
pub proof fn halves_are_separate(first: Time, second: Time) {
  claim if first % 60 == second % 60 { (face(first) & minute_bars) == (face(second) & minute_bars) }
  claim if first / 60 == second / 60 { (face(first) & hour_bars) == (face(second) & hour_bars) }
}

pub proof fn face_is_its_halves(time: Time) {
  claim face(time) == (face(time) & (minute_bars | hour_bars))
}

// Nothing calls this, since it's a check in itself. The specs of the rollover and the hints mean
// "the minute digits" by `minute_bars`, and "the hour digits" by `hour_bars`. Their code uses the
// same masks, so their claims could still hold if a mask had the wrong bars.
pub proof fn halves_cover_the_face(bar: Bar) {
  claim bar.is_in(minute_bars) == (bar.place is :minute_tens | :minute_ones)
  claim bar.is_in(hour_bars) == (bar.place is :hour_tens | :hour_ones)
}

// The minute digits have no bits but those of their 14 bars.
pub proof fn differ_in_some_bar(first: Bars, second: Bars) {
  claim ((first & minute_bars) != (second & minute_bars)) == any bar: Bar {
    bar.is_in(minute_bars) and bar.is_in(first) != bar.is_in(second)
  }

  differ_in_some_segment(:minute_tens, first, second)
  differ_in_some_segment(:minute_ones, first, second)
}

// A face has no bits but those of its 28 bars.
pub proof fn lacks_some_bar(time: Time, glowing: Bars) {
  require (face(time) & ~glowing) != 0
  claim any bar: Bar { bar.is_in(face(time)) and not bar.is_in(glowing) }

  spec missing = face(time) & ~glowing
  spec place = Place.all.first_where(place => (missing & place.bars()) != 0) else :hour_tens
  differ_in_some_segment(place, missing, 0)
  prove every bar: Bar {
    bar.is_in(missing) == (bar.is_in(face(time)) and not bar.is_in(glowing))
  } by {
    is_one_bit(bar, face(time), glowing)
  }
}

proof fn differ_in_some_segment(place: Place, first: Bars, second: Bars) {
  claim if ((first ^ second) & place.bars()) != 0 {
    any bar: Bar { bar.place == place and bar.is_in(first) != bar.is_in(second) }
  }

  spec differing = Segment.all.first_where(segment => Bar { place, segment }.is_in(first ^ second))
  spec bar = Bar { place, segment: differing else :top }
  prove if ((first ^ second) & place.bars()) != 0 { bar.is_in(first) != bar.is_in(second) }
}

// From 10:00 to 19:59, the face is that of ten hours before, less these bars of its leading 0.
pub proof fn one_is_part_of_zero(time: Time, bars: Bars) {
  require 10 * 60 <= time < 20 * 60, bars == (shape(0) & ~shape(1)) << Place.hour_tens.shift
  claim face(time) == (face(time - 10 * 60) & ~bars)
}

// Losing one set of bars and then another is the same as losing both.
pub proof fn dead_bars_add_up(lit: Bars, first: Bars, second: Bars) {
  claim (lit & ~first & ~second) == (lit & ~(second | first))
}
