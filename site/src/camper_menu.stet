// The ways that someone comes off a trip, or takes it over.
import calls { Seen }
import icons { Icon }
import router
import widgets/dialog
import widgets/menus
import ../../share/camper { Camper }
import ../../share/plan { Plan, Pledge }
import ../../share/undoing { CamperRemoval }
import ../../src/campers
import ./warnings

// What the organizer can do about another camper.
pub view CamperMenu(trip_id: Text, camper: Camper, pledges: [Pledge]) {
  live decision = calls.deciding_on(camper)
  live all_gear = pledges.map(it => it.gear)
  live affected = CamperRemoval(camper, @all_gear)
  live removal = calls.deciding_on(@affected)

  fn make_organizer() {
    detail = "You'll stay on the trip as an ordinary camper."
    if await dialog.confirm(
      "Make {camper.name} the organizer?",
      detail: detail,
      accept: "Hand it over",
    ) {
      await Server.campers.make_organizer(trip_id, @decision.seen)
    }
  }

  fn remove() {
    // allow(unchecked-edit): this is taken as the question is drawn, and not when it's answered.
    warned = Seen.of(undoing.endings_without(@all_gear, camper.id))
    if await dialog.confirm(
      "Remove {camper.name}?",
      detail: warnings.for_removing_camper(@affected, warned.value, pledges),
      accept: "Remove them",
      is_destructive: true,
    ) {
      await Server.campers.remove(trip_id, @removal.seen, warned)
    }
  }

  <menus.Menu aria-label="Options for {camper.name}" class="ghost icon small">
    view label() { <Icon name={icons.ellipsis}/> }
    <menus.MenuItem on.click={await make_organizer()}>"Make organizer"</menus.MenuItem>
    <menus.MenuItem on.click={await remove()}>"Remove from the trip"</menus.MenuItem>
  </menus.Menu>
}

pub view LeaveSection(plan: Plan) {
  <section>
    <h2>"Can't come after all?"</h2>
    <p><button on.click={await leave(plan)}>"Drop out of this trip"</button></p>
  </section>
}

fn leave(plan: Plan) {
  detail = warnings.for_drop_out(plan.pledges, plan.me.id)
  if await dialog.confirm("Drop out?", detail: detail, accept: "Drop out", is_destructive: true) {
    await Server.campers.leave(plan.trip_id)
    router.replace("/")
  }
}
