import calls
import ../../share/need { Need }
import ../../share/plan { Plan }
import ../../src/pledges
import ./dates
import ./forms { Field, FormButtons, FormDialog }

pub view PledgeDialog(plan: Plan, need: Need, on.close) {
  live decision = calls.deciding_on(need)

  <FormDialog title="Pledge: {need.details.name}" on.close={on.close()}>
    <p class="muted">
      "It counts while you're there, {dates.span(plan.me.stay)}, or for longer if someone agrees to keep it."
    </p>
    <form
      on.submit={
        await Server.pledges.add(plan.trip_id, @decision.seen, form)
        on.close()
      }
    >
      <Field
        label="Description (optional)"
        name="label"
        placeholder="So that the others can tell it's yours"
        autofocus
      />
      <Field label="How many" name="count" type="number" value="1" required/>
      <FormButtons submit="I'll bring it" on.cancel={on.close()}/>
    </form>
  </FormDialog>
}
