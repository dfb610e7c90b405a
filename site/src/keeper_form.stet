import calls
import ../../share/plan { Plan, Pledge }
import ../../src/keeping
import ./dates
import ./forms { FormButtons, FormDialog }

// Where the last person in an item's line chooses whom to ask.
pub view KeeperDialog(plan: Plan, pledge: Pledge, on.close) {
  live decision = calls.deciding_on(pledge.gear)
  live leaving = pledge.gear.last_in_line().stay.leaves
  live is_own = pledge.gear.owner.id == plan.me.id
  live item = if @is_own { "your {pledge.title}" } else { pledge.full_title() }
  live owner = if @is_own { "you" } else { pledge.gear.owner.name }

  <FormDialog title="Who could keep {@item}?" on.close={on.close()}>
    <p class="muted">
      "You leave on {dates.day(@leaving)}. If they accept, it stays at the camp until they go, and they take it home for {@owner}."
    </p>
    <form
      on.submit={
        await Server.keeping.ask(plan.trip_id, @decision.seen, form)
        on.close()
      }
    >
      <fieldset name="keeper_id">
        <legend>"Campers who stay longer"</legend>
        for keeper in plan.possible_keepers(pledge.gear) {
          <label>
            <input type="radio" name="keeper_id" value={keeper.id} required/>
            "{keeper.name}, until {dates.day(keeper.stay.leaves)}"
          </label>
        }
      </fieldset>
      <FormButtons submit="Ask them" on.cancel={on.close()}/>
    </form>
  </FormDialog>
}
