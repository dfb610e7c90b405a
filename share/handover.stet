// What has been arranged for an item when the last person in its line leaves. It names at most one
// person, who joins the line if it's agreed. The server saves their id, and the page gets the whole
// Camper.
pub type Handover<Person> =
  | unplanned
  | asked(Person)     // The giver is waiting for their answer.
  | offered(Person)   // They're waiting for the giver's.
  | declined(Person)  // They said no, or backed out.
  | lapsed            // Its two people's dates stopped fitting, or its keeper is off the trip.

pub type Move = ask | offer | accept | call_off(step: Size)

// Whoever is one answer away from being a keeper.
pub fn Handover.partner<Person: Copy>(self) -> Person? {
  if self is :asked(person) | :offered(person) { person } else { none }
}
