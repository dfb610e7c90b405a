// The ways that someone comes off a trip, or takes it over.
import calls { Seen }
import icons { Icon }
import router
import widgets/dialog
import widgets/menus
import ../../share/camper { Camper }
import ../../share/custody
import ../../share/ending
import ../../share/plan { Plan, Pledge }
import ../../src/campers { CamperRemoval }
import ./warnings

// What the organizer can do about another camper.
pub view CamperMenu(trip_id: Text, camper: Camper, pledges: [Pledge]) {
  live decision = calls.deciding_on(camper)
  live affected = pledges.filter(it => it.gear.has_passed_through(camper.id))
  live removal =
    calls.deciding_on(CamperRemoval { camper, held: custody.among(@affected.map(it => it.gear)) })

  fn make_organizer() {
    detail = "You'll stay on the trip as an ordinary camper."
    if await dialog.confirm(
      "Make {camper.name} the organizer?",
      detail: detail,
      accept: "Hand it over",
    ) {
      await Server.campers.make_organizer(trip_id, @decision.seen)
    }
  }

  fn remove() {
    // allow(unchecked-edit): this is taken as the question is drawn, and not when it's answered.
    warned = Seen.of(ending.without(pledges.map(it => it.gear), camper.id))
    if await dialog.confirm(
      "Remove {camper.name}?",
      detail: warnings.for_removing_camper(pledges, camper),
      accept: "Remove them",
      is_destructive: true,
    ) {
      await Server.campers.remove(trip_id, @removal.seen, warned)
    }
  }

  <menus.Menu aria-label="Options for {camper.name}" class="ghost icon small">
    view label() { <Icon name={icons.ellipsis}/> }
    <menus.MenuItem on.click={await make_organizer()}>"Make organizer"</menus.MenuItem>
    <menus.MenuItem on.click={await remove()}>"Remove from the trip"</menus.MenuItem>
  </menus.Menu>
}

pub view LeaveSection(plan: Plan) {
  <section>
    <h2>"Can't come after all?"</h2>
    <p><button on.click={await leave(plan)}>"Drop out of this trip"</button></p>
  </section>
}

fn leave(plan: Plan) {
  detail = warnings.for_drop_out(plan.pledges, plan.me.id)
  if await dialog.confirm("Drop out?", detail: detail, accept: "Drop out", is_destructive: true) {
    await Server.campers.leave(plan.trip_id)
    router.replace("/")
  }
}
