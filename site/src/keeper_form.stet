import calls
import locale
import ../../share/camper { Camper }
import ../../share/plan { Plan, Pledge }
import ../../share/terms { Terms }
import ../../src/keeping
import ./dates
import ./forms { FormButtons, FormDialog }

// Where the last person in an item's line chooses whom to ask.
pub view KeeperDialog(plan: Plan, pledge: Pledge, on.close) {
  live decision = calls.deciding_on(pledge.gear)
  live leaving = pledge.gear.last_in_line().stay.leaves
  live is_own = pledge.gear.owner.id == plan.me.id
  live item = item_name(plan, pledge)
  live owner = if @is_own { "you" } else { pledge.gear.owner.name }

  <FormDialog title="Who could keep {@item}?" on.close={on.close()}>
    <p class="muted">
      "You leave on {dates.day(@leaving)}. If they accept, it stays at the camp until they go, and they take it home for {@owner}."
    </p>
    <form
      on.submit={
        await Server.keeping.ask(plan.trip_id, @decision.seen, form)
        on.close()
      }
    >
      <KeeperChoice campers={plan.possible_keepers(pledge.gear)}/>
      <FormButtons submit="Ask them" on.cancel={on.close()}/>
    </form>
  </FormDialog>
}

// The same, for a whole list to take home. An item has one open request or offer at a time, so any
// that has one is left out.
pub view EverythingDialog(plan: Plan, pledges: [Pledge], on.close) {
  live free = pledges.filter(it => it.gear.next_handover.partner() is none)
  live left_out = pledges.filter(it => it.gear.next_handover.partner() is not none)
  live decision = calls.deciding_on(@free.map(it => Terms(it.gear)))

  <FormDialog title="Who could keep everything?" on.close={on.close()}>
    if not @free.is_empty() {
      // Otherwise a long form would open at its first field, past the day and the items.
      <p class="muted" tabindex="-1" autofocus>
        "You leave on {dates.day(plan.me.stay.leaves)}. What they accept stays at the camp until they go, and they take it home. They'll be asked to keep:"
      </p>
      <ul>
        for pledge in @free key pledge.gear.id {
          <li>{pledge.full_title()} " " <span class="muted">{pledge.gear.label}</span></li>
        }
      </ul>
    }
    if not @left_out.is_empty() {
      <p class="alert">
        "A request or an offer is already open for {locale.list(@left_out.map(it => item_name(plan, it)))}, so that gear is left out."
      </p>
    }
    if @free.is_empty() {
      <p>"There's nothing left to ask anyone to keep."</p>
      <footer><button on.click={on.close()}>"Close"</button></footer>
    } else {
      <form
        on.submit={
          await Server.keeping.ask_all(plan.trip_id, @decision.seen, form)
          on.close()
        }
      >
        <KeeperChoice campers={plan.who_could_take_over(plan.me)}/>
        <FormButtons submit="Ask them" on.cancel={on.close()}/>
      </form>
    }
  </FormDialog>
}

view KeeperChoice(campers: [Camper]) {
  <fieldset name="keeper_id">
    <legend>"Campers who stay longer"</legend>
    for keeper in campers {
      <label>
        <input type="radio" name="keeper_id" value={keeper.id} required/>
        "{keeper.name}, until {dates.day(keeper.stay.leaves)}"
      </label>
    }
  </fieldset>
}

fn item_name(plan: Plan, pledge: Pledge) -> Text {
  if pledge.gear.owner.id == plan.me.id { "your {pledge.title}" } else { pledge.full_title() }
}
