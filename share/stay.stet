// The days between an arrival and a departure. A night goes by the date of its evening, so someone
// who arrives on Friday and leaves on Sunday is there on the nights of Friday and Saturday.
import time { Date }

pub const max_nights = 30

pub data Stay { arrives: Date, leaves: Date }

pub fn Stay.night_count(self) -> Int { time.days_between(@arrives, @leaves) }

pub fn Stay.has_night(self, night: Date) -> Bool { @arrives <= night and night < @leaves }

pub fn Stay.nights(self) -> List<Date> {
  claim every night: Date { result.has(night) == (@arrives <= night < @leaves) }
  claim every i in 0..result.size {
    every j in 0..i { result[j] < result[i] }
  }

  @arrives.through(@leaves).filter(day => @has_night(day))
}

pub fn Stay.is_valid(self) -> Bool { @arrives < @leaves and @night_count() <= max_nights }

pub fn Stay.is_within(self, outer: Stay) -> Bool {
  outer.arrives <= @arrives and @leaves <= outer.leaves
}

// Whether someone with this stay is there on the day that a giver leaves, and stays longer.
pub fn Stay.can_take_over_from(self, giver: Stay) -> Bool {
  @arrives <= giver.leaves and giver.leaves < @leaves
}
