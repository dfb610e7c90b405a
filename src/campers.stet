// Who is on a trip, and when.
import calls { Edit }
import server/backend { Tx }
import server/private_rows { Private }
import ../share/camper { PartySize }
import ../share/stay { Stay }
import ./access
import ./calendar
import ./state { Membership, State }

// What a camper enters about themselves.
pub data Attendance { stay: Stay, party: PartySize }

export mutation set_dates(
  edit db: State,
  edit tx: Tx,
  trip_id: Text,
  change: Edit<Attendance>,
) -> Attendance {
  viewer = access.planner(db, tx, trip_id)
  me = viewer.me(db)
  Attendance { stay, party } = change.over(Attendance { stay: me.stay, party: me.party })
  calendar.check_stay(stay, viewer.details().dates)
  db.campers.put((trip_id, viewer.id), Private(trip_id, Membership { stay, party }))
  Attendance { stay, party }
}
