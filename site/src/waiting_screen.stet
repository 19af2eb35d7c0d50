// The secretary's waiting list.
import calls
import editing { Draft }
import icons { Icon }
import extra/data_table { DataTable }
import widgets/dialog
import ../../share/dates
import ../../src/waiting_list { Entry, Row }
import ./band_text { BandText }
import ./entry_dialog { EntryDialog, date_problem }
import ./layout { Field, Heading, Shell }

const columns: List<data_table.Column> = [
  data_table.column("name", "Name"),
  data_table.column("position", "Position", searchable: false),
  data_table.column("since", "Waiting since"),
  data_table.column("meanwhile", "Limited hours meanwhile", cell_class: "wraps"),
  data_table.actions_column("Changes", width: 100),
]

view WaitingScreen() at "/waiting" in Shell {
  live list = await Server.waiting_list.everyone()
  live table = data_table.table(@list.rows, row => row.id, columns, default_sort: "position")
  var is_adding = false
  var correcting: Text? = none

  <Heading
    title="Waiting list"
    about="{@list.rows.size.with_noun("person is", "people are")} waiting for a full membership."
  >
    <button on.click={@is_adding = true}><Icon name={icons.plus}/>"Add from the paper list"</button>
  </Heading>
  <DataTable table={@table} label="Waiting list" empty="Nobody is waiting.">
    view cell(row, field) {
      match field {
        "since" => <span>
          "{dates.in_full(row.since)} "
          <small class="muted">"({dates.span(row.since, @list.today)})"</small>
        </span>
        "meanwhile" => <span><BandText text={row.meanwhile}/></span>
        "actions" => <RowButtons row={row} on.correct={@correcting = row.id}/>
        else => "{@table.cell_text(row, field)}"
      }
    }
  </DataTable>

  if @is_adding {
    <EntryDialog
      title="Add from the paper list"
      date_label="Waiting since"
      on.save={await Server.waiting_list.add(value.name, value.email, value.since)}
      on.close={@is_adding = false}
    />
  }
  if @list.rows.first_where(row => row.id == @correcting) is some(row) {
    <DateDialog row={row} on.close={@correcting = none}/>
  }
}

view RowButtons(row: Row, on.correct) {
  live decision = calls.deciding_on(Entry { id: row.id, since: row.since })

  fn remove() {
    question = "Take {row.name} off the list?"
    detail = "They'd lose their position and any open offer."
    if await dialog.confirm(question, detail, accept: "Take off", is_destructive: true) {
      await Server.waiting_list.remove(@decision.seen)
    }
  }

  <div class="row-buttons">
    <button
      class="ghost icon small"
      aria-label="Correct the date for {row.name}"
      on.click={on.correct()}
    >
      <Icon name={icons.pencil}/>
    </button>
    <button
      class="ghost icon small"
      aria-label="Take {row.name} off the list"
      on.click={await remove()}
    >
      <Icon name={icons.user_minus}/>
    </button>
  </div>
}

view DateDialog(row: Row, on.close) {
  var draft = Draft.of(row.since)

  <dialog.Dialog aria-label="Correct the date" on.close={on.close()}>
    <h2>"When did {row.name} begin waiting?"</h2>
    <form
      edits={edit @draft}
      key={row.id}
      on.submit={
        await Server.waiting_list.set_date(row.id, form)
        on.close()
      }
    >
      <Field
        label="Waiting since"
        type="date"
        value={edit @draft}
        form-problem={date_problem(@draft.text())}
        required
      />
      <p class="muted">
        "The list is in the order of these dates, so this can move other people too."
      </p>
      <footer>
        <button class="primary">"Save"</button>
        <button type="button" on.click={on.close()}>"Cancel"</button>
      </footer>
    </form>
  </dialog.Dialog>
}
