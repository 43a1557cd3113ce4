// The numbers after the trail that the page picks itself: a surprise's, and each night's.
import time
import ./trail { TentNumber, campground_of, trail_length }

// The wild tents that "Surprise me" picks from. Any number would do, but a short one is easier to
// tell a friend.
pub const surprises = 90_000

pub fn surprise_tent(draw: Int) -> TentNumber {
  require 0 <= draw < surprises
  claim campground_of(result) is none

  trail_length + 1 + draw
}

// Everyone gets the same tent on the same date. On 8 January 2027, it's number 20270108.
pub fn tent_of_the_night(date: time.Date) -> TentNumber? {
  TentNumber.of(Int(date.year) * 10_000 + Int(date.month) * 100 + Int(date.day))
}

// The date that a number spells, if it has eight digits and there's such a date.
pub fn night_of(number: TentNumber) -> time.Date? {
  claim every night: time.Date {
    (result == night) == (number >= 10_000_000 and tent_of_the_night(night) == number)
  }

  if number < 10_000_000 { return none }
  time.Date.of(number / 10_000, number / 100 % 100, number % 100)
}

// No two nights share a tent, or its stars, and no night's tent is one of the trail's.
pub proof fn each_night_has_its_own_tent(night: time.Date, other: time.Date) {
  claim if tent_of_the_night(night) is some(number) {
    number > trail_length and (night == other or tent_of_the_night(other) != number)
  }

  claim if 0 <= night.year <= 9999 { tent_of_the_night(night) is not none }
}
