// Someone who is on a trip, as the rest of the group sees them.
import ./stay { Stay }

// A camper counts themselves, and anyone who comes with them and has no account, such as a child.
pub type PartySize = Int where 1 <= it <= 12, "Enter a number from 1 to 12."

pub data Camper { key id: Text, name: Text, stay: Stay, party: PartySize }
