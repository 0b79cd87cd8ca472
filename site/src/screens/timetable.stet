// The cooking day on a sheet to pin up, fire by fire.
import icons { Icon }
import extra/data_table
import ../parts/controls { Flag }
import ../parts/tables { Named }
import ../party
import ../rules/clock
import ../rules/potfuls { Potful }
import ../rules/timed
import ./serving_hour { ServingHour }
import ./times { DaySummary, WaitMark, fire_name }

pub view Timetable() {
  live fires = timed.by_fire(party.potfuls)

  <header>
    <hgroup>
      <h1>"Timetable"</h1>
      <p class="summary">
        if party.day is some(day) {
          <DaySummary day={day}/>
          if day.washing > 0 { "Allow {clock.length(day.washing)} to empty and wash a pot." }
        } else {
          "What goes on each fire, and when."
        }
      </p>
    </hgroup>
    <button class="primary screen-only" disabled={@fires.is_empty()} on.click={Window.print()}>
      <Icon name={icons.printer}/>"Print"
    </button>
  </header>
  <ServingHour/>
  for at, warning in party.pot_warnings key at { <Flag>{warning}</Flag> }
  if party.orders.is_empty() {
    <p class="empty">"There's nothing to cook yet." <a href="/">"Add guests and dishes"</a></p>
  } else if party.day is none {
    <p class="empty">"There's no timetable until there's a serving hour."</p>
  }
  <div class="fires">
    for (fire, potfuls) in @fires key fire { <FireTable name={fire_name(fire)} potfuls={potfuls}/> }
  </div>
}

view FireTable(name: Str, potfuls: List<Potful>) {
  live columns = [
    data_table.column("times", "On and off", cell_class: "wrap", has_data: false),
    data_table.column("name", "Dish and pot", sortable: false, cell_class: "wrap"),
  ]

  live rows =
    List.filled_by(potfuls.size, at => Named { id: at, name: potfuls[at].order.dish.name })
  live table = data_table.table(@rows, row => "{row.id}", @columns, tables.all_rows)

  <section aria-label={name}>
    <h2>{name}</h2>
    <data_table.Table table={@table} label="Potfuls for {name}" class="ledger fire" cards={false}>
      view cell(row, field) {
        potful = potfuls.get(row.id) else return
        :booked(booking) = potful.batch.slot else return
        if field == "times" {
          <div><b>{clock.time(booking.starts)}</b></div>
          <div>"to {clock.time(booking.ends)}"</div>
        } else {
          <Entry potful={potful}/>
        }
      }
    </data_table.Table>
  </section>
}

view Entry(potful: Potful) {
  dish = potful.order.dish

  <div class="entry dish-{dish.color()}">
    <div>
      <b>{dish.name}</b>" " <span class="muted">"{potful.number} of {potful.total}"</span>
    </div>
    <div>{potful.batch.pot_name()}</div>
    <WaitMark potful={potful}/>
  </div>
}
