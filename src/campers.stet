// Who is on a trip, and when.
import calls { Edit }
import server/backend { Tx }
import server/private_rows { Private }
import ../share/camper { PartySize }
import ../share/stay { Stay }
import ./access
import ./calendar
import ./keeping
import ./state { Membership, State }

// What a camper enters about themselves.
pub data Attendance { stay: Stay, party: PartySize }

export mutation set_dates(
  edit db: State,
  edit tx: Tx,
  trip_id: Text,
  change: Edit<Attendance>,
) -> Attendance {
  viewer = access.planner(db, tx, trip_id)
  me = viewer.me(db)
  Attendance { stay, party } = change.over(Attendance { stay: me.stay, party: me.party })
  calendar.check_stay(stay, viewer.details().dates)
  for gear in viewer.all_gear(db).filter(it => it.would_lapse(viewer.id, stay)) {
    keeping.save(edit db, viewer, gear.id, :lapsed)
  }

  db.campers.put((trip_id, viewer.id), Private(trip_id, Membership { stay, party }))
  Attendance { stay, party }
}
