// The organizer's list of what a camp needs.
import calls { Edit, Seen }
import server/backend { Tx }
import ../share/need { Need, NeedDetails }
import ../share/undoing { Custody }
import ./access
import ./limits
import ./naming { as_read }
import ./state { SavedNeed, State }

// Returns the new need's id.
export mutation add(edit db: State, edit tx: Tx, trip_id: Text, details: NeedDetails) -> Text {
  viewer = access.planner(db, tx, trip_id)
  viewer.check_is_organizer()
  naming.check_is_fit(details.name)
  check_name_is_free(viewer.needs(db), details.name)
  limits.check_room_for_need(db, trip_id)
  need_id = tx.new_id()
  db.needs.insert((trip_id, need_id), SavedNeed { details })
  need_id
}

const basics: List<NeedDetails> = [
  NeedDetails { name: "Stove", note: "With enough fuel for the whole trip" },
  NeedDetails { name: "Cooking pots" },
  NeedDetails { name: "First aid kit" },
  NeedDetails { name: "Tent", rate: :one_per(3) },
  NeedDetails { name: "Lantern", rate: :one_per(4) },
  NeedDetails { name: "Water jug", rate: :one_per(4) },
  NeedDetails { name: "Cooler", rate: :one_per(6) },
]

// Fills an empty list with what most camps need.
export mutation add_basics(edit db: State, edit tx: Tx, trip_id: Text) {
  access.planner(db, tx, trip_id).check_is_organizer()
  if db.needs.count_under(trip_id) > 0 { fail calls.invalid("The list has already been started.") }
  for details in basics {
    // These names are all fit, but the prover can't work out how one reads. It needs this check to
    // show that the rule about new names is kept.
    naming.check_is_fit(details.name)
    db.needs.insert((trip_id, tx.new_id()), SavedNeed { details })
  }
}

export mutation update(
  edit db: State,
  edit tx: Tx,
  trip_id: Text,
  need_id: Text,
  change: Edit<NeedDetails>,
) -> NeedDetails {
  viewer = access.planner(db, tx, trip_id)
  viewer.check_is_organizer()
  was = viewer.need(db, need_id).details
  details = change.over(was)
  if as_read(details.name) != as_read(was.name) and viewer.has_pledges_for(db, need_id) {
    fail calls.invalid(
      "“{was.name}” has been pledged, so it can't be renamed. Add a new need instead."
    )
  }

  // An older name may break today's rules, which mustn't stop other edits.
  if details.name != was.name {
    naming.check_is_fit(details.name)
    check_name_is_free(viewer.needs(db).filter(other => other.id != need_id), details.name)
  }

  db.needs.put((trip_id, need_id), SavedNeed { details })
  details
}

// What the organizer saw when they chose to remove a need.
pub data Removal { need: Need, item_ids: List<Text>, held: List<Custody> = [] }

export mutation remove(edit db: State, edit tx: Tx, trip_id: Text, seen: Seen<Removal>) {
  viewer = access.editor(db, tx, trip_id)
  viewer.check_is_organizer()
  need = viewer.need(db, seen.value.need.id)
  pledged = viewer.all_gear(db, tx.now).filter(it => it.need_id == need.id)
  (item_ids, held) = (pledged.map(it => it.id), undoing.custody_of(pledged))
  if held.is_empty() { viewer.check_trip_is_not_over(tx.now) }
  seen.check_unchanged(Removal { need, item_ids, held })
  for done, item_id in item_ids {
    invariant every key: (Text, Text) {
      db.items.row(key)
        == if key.0 == trip_id and item_ids[..done].has(key.1) {
          none
        } else {
          (old db).items.row(key)
        }
    }

    db.items.remove((trip_id, item_id))
  }

  db.needs.remove((trip_id, need.id))
}

fn check_name_is_free(others: [Need], name: Str) {
  if others.first_where(it => as_read(it.details.name) == as_read(name)) is some(same) {
    fail calls.invalid("“{same.details.name}” is already on the list.")
  }
}
