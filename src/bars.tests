// Names for the bars and faults that several modules' tests use.
import ./clock { Bar, Bars, Place, Segment }

pub fn minute_tens(segment: Segment) -> Bar { Bar { place: :minute_tens, segment } }

pub fn minute_ones(segment: Segment) -> Bar { Bar { place: :minute_ones, segment } }

// With these faults, only the upper right bar of the minutes' tens works. It's lit from :00 to :49,
// and then dark.
pub const one_tens_bar: Bars = Place.minute_tens.bars() & ~minute_tens(:upper_right).mask()
