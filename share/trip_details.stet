// What an organizer says about a trip. A form shows the message that follows each `where`.
import ./stay { Stay }

pub type TripName = Text
  where not it.is_blank() and it.char_count() <= 60, "Name the trip in up to 60 characters."

pub type Place = Text where it.char_count() <= 100, "Keep the place to 100 characters."
pub type TripNotes = Text where it.char_count() <= 1_000, "Keep the notes to 1,000 characters."

pub data TripDetails { name: TripName, place: Place, dates: Stay, notes: TripNotes }
