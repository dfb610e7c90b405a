// Who is coming, and the link that invites more.
import avatar { Avatar }
import fields
import time { Date }
import extra/data_table
import ../../share/camper { Camper }
import ../../share/plan { Plan }
import ../../src/plans
import ./camper_menu { CamperMenu, LeaveSection }
import ./dates
import ./invitation_link { InvitationLink }
import ./stay_form { ChangeDatesButton }
import ./trip_layout { TripLayout }

view CampersScreen(trip_id: Text) at "/trips/{trip_id}/campers" in TripLayout {
  live plan = await Server.plans.one(trip_id)

  <title>"Campers · {@plan.details.name}"</title>
  <header>
    <h2>"Who's coming"</h2>
    <ChangeDatesButton plan={@plan} class="primary"/>
  </header>
  <CamperTable plan={@plan}/>
  if @plan.may_organize and not @plan.is_over { <InvitationLink trip_id={trip_id}/> }
  if not @plan.may_organize { <LeaveSection plan={@plan}/> }
}

data CamperRow { id: Text, name: Text, arrives: Date, leaves: Date, nights: Int, party: Int }

CamperRow is fields.Fields

fn CamperRow.new(camper: Camper) -> CamperRow {
  Camper { id, name, stay, party } = camper
  CamperRow {
    id,
    name,
    arrives: stay.arrives,
    leaves: stay.leaves,
    nights: stay.night_count(),
    party,
  }
}

view CamperTable(plan: Plan) {
  live columns = [
    data_table.column("name", "Camper", cell_class: "wrap"),
    data_table.column("arrives", "Arrives"),
    data_table.column("leaves", "Leaves"),
    data_table.column("nights", "Nights"),
    data_table.column("party", "People"),
    data_table.actions_column("Options"),
  ]
  live table = data_table.table(
    plan.campers.map(it => CamperRow(it)),
    row => row.id,
    @columns,
    is_paged: false,
  )

  <data_table.Table table={@table} label="Campers">
    view cell(row, field) {
      match field {
        "name" => <span class="row">
          <Avatar name={row.name}/>
          <strong>{row.name}</strong>
          if row.id == plan.organizer_id { <span class="badge">"Organizer"</span> }
        </span>
        "arrives" => "{dates.day(row.arrives)}"
        "leaves" => "{dates.day(row.leaves)}"
        "actions" => if plan.may_organize and row.id != plan.me.id {
          camper = plan.campers.first_where(it => it.id == row.id) else return
          <CamperMenu trip_id={plan.trip_id} camper={camper} pledges={plan.pledges}/>
        }
        else => "{@table.cell_text(row, field)}"
      }
    }
  </data_table.Table>
}
