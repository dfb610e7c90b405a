// Something that a camp needs, and how many of it.

pub type NeedName = Text
  where not it.is_blank() and it.char_count() <= 40, "Name the gear in up to 40 characters."

pub type NeedNote = Text where it.char_count() <= 200, "Keep the note to 200 characters."
pub type Sharers = Int where 1 <= it <= 50, "Enter a number from 1 to 50."

// One for the whole camp, or one for every so many people.
pub type Rate = whole_camp | one_per(Sharers)

pub data NeedDetails { name: NeedName, rate: Rate = :whole_camp, note: NeedNote = "" }
pub data Need { key id: Text, details: NeedDetails }

// How many are needed on a night when this many people are there.
pub fn Rate.needed_for(self, people: Size) -> Size {
  // There's enough to go round, and there wouldn't be with one fewer.
  claim if self is :one_per(sharers) { (result - 1) * sharers < people <= result * sharers }
  claim if self is :whole_camp and people > 0 { result == 1 }

  // Even one camper is never told that nothing is needed, and an empty camp is never short.
  claim (result == 0) == (people == 0)

  match self {
    :whole_camp => min(people, 1)
    :one_per(sharers) => people.ceil_div(sharers)
  }
}

pub fn Rate.in_words(self) -> Text {
  match self {
    :whole_camp => "One for the camp"
    :one_per(1) => "One each"
    :one_per(sharers) => "One per {sharers} people"
  }
}

expect [0, 1, 4, 5, 8, 9].map(people => Rate.one_per(4).needed_for(people)) == [0, 1, 1, 2, 2, 3]
expect [0, 1, 40].map(people => Rate.whole_camp.needed_for(people)) == [0, 1, 1]
