// The chart has a column for each night. Its rows are the needs, and then each camper's stay.
import fields
import icons { Icon }
import time { Date }
import extra/data_table { Column }
import ../../share/camper { Camper }
import ../../share/chart { Cell, Chart, Night, Status }
import ../../share/need { Need }
import ./dates

// One square of the chart.
pub data Spot { need_id: Text, night: Date }

// `position` is the need's place among the chart's rows.
data NeedRow { id: Text, name: Text, position: Int }

NeedRow is fields.Fields

// A night's column has its date as its field.
fn columns_for(chart: Chart) -> List<Column> {
  nights =
    chart.nights.map(it => data_table.column("{it.date}", dates.day(it.date), has_data: false))
  [data_table.column("name", "Gear", sortable: false, cell_class: "wrap")] + nights
}

pub view ChartTable(chart: Chart, campers: [Camper], on.open: Spot) {
  live rows = List.filled_by(chart.rows.size, position => {
    need = chart.rows[position].need
    NeedRow { id: need.id, name: need.details.name, position }
  })

  live columns = columns_for(chart)
  live table = data_table.table(@rows, row => row.id, @columns, is_paged: false)

  <div class="card chart">
    <data_table.Table
      table={@table}
      label="Gear and campers on each night"
      cards={false}
      class="pin-first"
      style.max-height="85dvh"
    >
      view header(index, column) {
        if chart.nights.get(index - 1) is some(night) {
          <NightHeader night={night}/>
        } else {
          <th scope="col">{column.label}</th>
        }
      }
      view body() {
        <data_table.Rows table={@table}>
          view row(index, row) {
            <data_table.TableRow table={@table} index={index} row={row}>
              view cell(record, field) {
                charted = chart.rows.get(record.position) else return
                if charted.cells.first_where(it => "{it.night}" == field) is some(cell) {
                  <Square
                    need={charted.need}
                    cell={cell}
                    on.click={on.open(Spot { need_id: record.id, night: cell.night })}
                  />
                } else {
                  <strong>{record.name}</strong>
                  <small>{charted.need.details.rate.in_words()}</small>
                }
              }
            </data_table.TableRow>
          }
        </data_table.Rows>
        for camper in campers { <StayRow camper={camper} nights={chart.nights}/> }
      }
    </data_table.Table>
    <Legend/>
  </div>
}

view NightHeader(night: Night) {
  <th scope="col" class="night">
    <strong><span>"{dates.weekday(night.date)} "</span>{dates.month_and_day(night.date)}</strong>
    <small>{night.people.with_noun("person", "people")}</small>
  </th>
}

view Square(need: Need, cell: Cell, ...button) {
  live figure = if cell.status() is :nobody_there { "–" } else { "{cell.present} of {cell.needed}" }

  <button
    class="plain square is-{cell.status().name}"
    aria-label="{need.details.name} on {dates.day(cell.night)}: {@figure}. {meaning(cell.status())}"
    ...
  >
    <StatusIcon status={cell.status()}/>
    {@figure}
  </button>
}

table meaning(status: Status) -> Str {
  :nobody_there => "Nobody is there"
  :covered      => "Covered"
  :short        => "Short"
  :gone_home    => "Short, and some has gone home"
}

view StatusIcon(status: Status) {
  match status {
    :nobody_there => {}
    :covered => <Icon name={icons.check}/>
    :short => <Icon name={icons.triangle_alert}/>
    :gone_home => <Icon name={icons.car}/>
  }
}

view StayRow(camper: Camper, nights: [Night]) {
  <tr class="stay">
    <td>
      {camper.name}
      if camper.party > 1 { <span class="muted">" +{camper.party - 1}"</span> }
    </td>
    for night in nights key night.date {
      <td>
        if camper.stay.has_night(night.date) {
          <span
            class="bar"
            role="img"
            aria-label="{camper.name} is there on {dates.day(night.date)}"
          ></span>
        }
      </td>
    }
  </tr>
}

view Legend() {
  <p class="row legend">
    <small>"“1 of 2” means that one is at the camp, and two are needed."</small>
    for status in [Status.covered, Status.short, Status.gone_home] key status {
      <span class="badge is-{status.name}"><StatusIcon status={status}/>{meaning(status)}</span>
    }
  </p>
}
