// Proves what someone can learn by asking about a trip. Nothing calls this code.
import calls { CallError }
import error
import server/backend { Now, User }
import ../share/plan { Plan }
import ./invitations { Invitation }
import ./plans
import ./state { State }

// Every query that takes a trip's id. Add a case for each new one.
pub type Question = plan | code | preview

type Reply =
  | plan(Plan)
  | code(Text)
  | preview(Invitation)
  | refused(CallError)
  | failed(error.Error)

fn reply(db: State, user: User, now: Now, trip_id: Str, code: Str, question: Question) -> Reply
    fails nothing {
  match question {
    :plan => Reply.plan(plans.one(user, db, now, trip_id))
    :code => :code(invitations.code(user, db, trip_id))
    :preview => :preview(invitations.preview(user, db, now, trip_id, code))
  } catch failure {
    match failure {
      CallError(refusal) => :refused(refusal)
      error.Error(other) => :failed(other)
    }
  }
}

// Someone who isn't on a trip gets the same reply or refusal from any two states in which their
// link shows the same. So without a link that works, they can't even tell whether the trip exists.
pub proof fn outsider_learns_only_what_the_link_shows(
  one: State,
  other: State,
  user: User,
  now: Now,
  trip_id: Str,
  code: Str,
  question: Question,
) {
  require not one.campers.has((trip_id, user.id)) and not other.campers.has((trip_id, user.id))
  require link_shows_the_same(one, other, trip_id, code)
  claim identical(
    reply(one, user, now, trip_id, code, question),
    reply(other, user, now, trip_id, code, question),
  )
}

spec fn link_shows_the_same(one: State, other: State, trip_id: Str, code: Str) -> Bool {
  match (one.opened_by_link(trip_id, code), other.opened_by_link(trip_id, code)) {
    (none, none) => true
    (some(a), some(b)) => a.details.name == b.details.name
      and a.details.place == b.details.place
      and a.details.dates == b.details.dates
      and one.name_on_trip(trip_id, a.organizer_id) == other.name_on_trip(trip_id, b.organizer_id)
    else => false
  }
}

pub proof fn only_the_organizer_is_given_the_link(db: State, user: User, trip_id: Str) {
  claim if invitations.code(user, db, trip_id) returns code {
    db.opened_by_link(trip_id, code)?.organizer_id == user.id
  }
}
