// The organizer's forms for adding to the list of needs, and editing it.
import editing { Draft }
import ../../share/need { Need, NeedDetails }
import ../../src/needs
import ./forms { Field, FormButtons, FormDialog }

pub view NewNeedDialog(trip_id: Text, on.close) {
  var draft = Draft<NeedDetails>.blank()

  <FormDialog title="What does the camp need?" on.close={on.close()}>
    <form
      edits={edit @draft}
      key={trip_id}
      on.submit={
        _ = await Server.needs.add(trip_id, form)
        on.close()
      }
    >
      <NeedFields need={edit @draft}/>
      <FormButtons submit="Add to the list" on.cancel={on.close()}/>
    </form>
  </FormDialog>
}

pub view EditNeedDialog(trip_id: Text, need: Need, on.close) {
  var draft = Draft.of(need.details)

  <FormDialog title="Edit {need.details.name}" on.close={on.close()}>
    <form
      edits={edit @draft}
      key={need.id}
      on.submit={
        await Server.needs.update(trip_id, need.id, form)
        on.close()
      }
    >
      <NeedFields need={edit @draft}/>
      <FormButtons submit="Save" on.cancel={on.close()}/>
    </form>
  </FormDialog>
}

view NeedFields(edit need: Draft<NeedDetails>) {
  <Field label="Name" value={edit @need.name} placeholder="Stove" required autofocus/>
  <fieldset>
    <legend>"How many"</legend>
    <label>
      <input type="radio" value="whole_camp" checked={edit @need.rate}/> "One for the whole camp"
    </label>
    <label>
      <input type="radio" value="one_per" checked={edit @need.rate}/> "One for every few people"
    </label>
  </fieldset>
  if @need.rate.one_per.is_on() {
    <Field label="People who can share one" type="number" value={edit @need.rate.one_per} required/>
  }
  <Field label="Note" value={edit @need.note} placeholder="Two burners, if you have it"/>
}
