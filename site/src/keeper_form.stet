import calls
import ../../share/plan { Plan, Pledge }
import ../../src/keeping
import ./dates
import ./forms { FormButtons, FormDialog }

// Where an owner chooses whom to ask.
pub view KeeperDialog(plan: Plan, pledge: Pledge, on.close) {
  live decision = calls.deciding_on(pledge.gear)
  live leaving = pledge.gear.owner.stay.leaves

  <FormDialog title="Who could keep your {pledge.title}?" on.close={on.close()}>
    <p class="muted">
      "You leave on {dates.day(@leaving)}. If they accept, it stays at the camp until they go, and they take it home for you."
    </p>
    <form
      on.submit={
        await Server.keeping.ask(plan.trip_id, @decision.seen, form)
        on.close()
      }
    >
      <fieldset name="keeper_id">
        <legend>"Campers who stay longer"</legend>
        for keeper in plan.possible_keepers(pledge.gear) {
          <label>
            <input type="radio" name="keeper_id" value={keeper.id} required/>
            "{keeper.name}, until {dates.day(keeper.stay.leaves)}"
          </label>
        }
      </fieldset>
      <FormButtons submit="Ask them" on.cancel={on.close()}/>
    </form>
  </FormDialog>
}
