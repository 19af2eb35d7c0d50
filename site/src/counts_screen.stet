// The secretary's sheet of head counts, with a row for each band and a column for each recent week.
import calls { Edit }
import extra/data_table
import ../../share/crowd { recent_weeks }
import ../../share/dates
import ../../src/attendance { CountRow, CountedSitting, HeadCount }
import ./layout { Heading, Shell }
import ./week_chart { average_text }

// A sitting's column is named by its place in the row.
fn columns() -> List<data_table.Column> {
  weeks = List.filled_by(recent_weeks, i => {
    label = if i == recent_weeks - 1 { "Latest" } else { "{recent_weeks - i} sittings ago" }
    data_table.column("{i}", label, sortable: false, has_data: false)
  })

  [data_table.column("label", "Band", sortable: false)]
    + weeks
    + [data_table.column("average", "Average", sortable: false, numeric: true, has_data: false)]
}

view CountsScreen() at "/week/counts" in Shell {
  live rows = await Server.attendance.count_sheet()
  live table = data_table.table(@rows, row => row.id, columns(), is_paged: false)

  <Heading
    title="Head counts"
    about="Copy these from the sauna's guest book, to catch visits that weren't logged. The higher figure is used. Only a head count of 0 says that nobody came. A blank with no visits is left out of the average, so leave a closed day blank. Each is saved as you leave its box."
  >
    <a class="button" href="/week">"Back to the week"</a>
  </Heading>
  <data_table.Table table={@table} label="Head counts" empty="There are no bands yet.">
    view cell(row, field) {
      if field.to_int() is some(i) and row.sittings.get(i) is some(sitting) {
        <CountField row={row} sitting={sitting} key={sitting.date}/>
      } else if field == "average" {
        <b>{average_text(row.crowd)}</b>
      } else {
        {row.label}
      }
    }
  </data_table.Table>
}

view CountField(row: CountRow, sitting: CountedSitting) {
  // The field holds text, since outside a form a number that doesn't fit would be dropped silently.
  fn save(typed: Str) {
    count = HeadCount.of(typed.trim().to_int() else -1)
    if count is none and not typed.is_blank() {
      fail calls.invalid("Enter a head count from 0 to 999.")
    }

    change = Edit.of(sitting.head_count, count)
    _ = await Server.attendance.set_head_count(row.id, sitting.date, change, shown: row.slot)
  }

  <div class="count">
    <input
      inputmode="numeric"
      aria-label="{row.label}, {dates.short(sitting.date)}"
      value={sitting.head_count.map(count => "{count}") else ""}
      on.change={await save(value)}
    />
    <small class="muted">{dates.short(sitting.date)} <br/> "{sitting.logged} logged"</small>
  </div>
}
