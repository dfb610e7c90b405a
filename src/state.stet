// What the server saves. Rows are held in memory, and each change is synced to a log on disk before
// the reply is sent.
import server/members
import server/private_rows { Private }
import server/saved_state
import server/store
import ../share/trip_details { TripDetails }

// A form shows the message that follows each `where`.
pub type UserName = Text
  where not it.is_blank() and it.char_count() <= 100, "Enter a name of up to 100 characters."

pub data Trip { details: TripDetails, organizer_id: Text } where details.dates.is_valid()

pub type State {
  // By user id. Show these to others, and not email addresses.
  pub names: store.Table<Text, UserName> = store.Table(),

  // A trip says when people's homes are empty, so it's private. Its owner is the trip's own id.
  pub trips: store.Table<Text, Private<Trip>> = store.Table(),
}

pub State is store.Tables

pub const database = saved_state.Database<State>.new()

// Users sign in with an email address that they've shown is theirs. Their session is in a cookie.
pub const store_options: saved_state.Options = saved_state.Options {
  members: members.Options { token_transport: :cookie, names: :confirmed_emails },
}

pub State is saved_state.Stored {
  keeps_members = true
  keeps_jobs = true

  // This runs after every change, and nothing is saved if a rule is broken. Each `proved require`
  // has `stet prove` show that no mutation ever breaks that rule.
  fn rules(before: State, after: State, edit tx: saved_state.Tx) {
    State { names, trips } = after

    only_own_name = names.all_changes(before.names, (user_id, _, _) => user_id == tx.user_id)
    tx.guard_rule("only you set your name", only_own_name)

    organizer_edits_trip = trips.all_changes(before.trips, (_, old_trip, new_trip) => {
      (old_trip else new_trip) is some(trip) and is_organized_by(trip, tx.user_id)
    })

    kept_trips = tx.keeps_rule("only its organizer changes a trip", organizer_edits_trip)
    proved require kept_trips
  }
}

// This looks inside a private row, but gives away only a yes or a no.
fn is_organized_by(stored: Private<Trip>, user_id: Str) -> Bool {
  stored.read(private_rows.read_as(stored.owner)) is some(trip) and trip.organizer_id == user_id
}
