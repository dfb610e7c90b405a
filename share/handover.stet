// What has been arranged for an item when its owner leaves. It names at most one person, so an item
// can't have two keepers. The server saves that person's id, and the page gets the whole Camper.
pub type Handover<Person> =
  | unplanned
  | asked(Person)     // The owner is waiting for their answer.
  | offered(Person)   // They're waiting for the owner's.
  | agreed(Person)    // They're the keeper.
  | declined(Person)  // They said no, or backed out.
  | lapsed            // It was called off because someone's dates changed, or they left the trip.

pub type Move = ask | offer | accept | call_off

pub fn Handover.keeper<Person: Copy>(self) -> Person? {
  if self is :agreed(person) { person } else { none }
}

// The keeper, or whoever has offered to be.
pub fn Handover.willing_keeper<Person: Copy>(self) -> Person? {
  if self is :offered(person) | :agreed(person) { person } else { none }
}

// The keeper, or whoever is one answer away from being the keeper.
pub fn Handover.partner<Person: Copy>(self) -> Person? {
  match self {
    :asked(person) | :offered(person) | :agreed(person) => person
    :unplanned | :declined(_) | :lapsed => none
  }
}
