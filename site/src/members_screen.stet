// The secretary's register of members.
import calls
import icons { Icon }
import extra/data_table { DataTable }
import widgets/dialog
import ../../share/dates
import ../../src/register { Row }
import ./entry_dialog { EntryDialog }
import ./layout { Heading, Shell }

const columns: List<data_table.Column> = [
  data_table.column("name", "Name"),
  data_table.column("kind", "Membership", filter: true),
  data_table.column("hours", "Hours"),
  data_table.column("joined", "Member since"),
  data_table.actions_column("Changes"),
]

view MembersScreen() at "/members" in Shell {
  live members = await Server.register.everyone()
  live table = data_table.table(@members, row => row.id, columns, default_sort: "name")
  live full = @members.count(row => row.kind is :full)
  var is_adding = false

  <Heading title="Members" about="{@full} full and {@members.size - @full} with limited hours.">
    <a class="button ghost" href="/people">"All accounts"</a>
    <button on.click={@is_adding = true}><Icon name={icons.plus}/>"Add a present member"</button>
  </Heading>
  <DataTable
    table={@table}
    label="Members"
    empty="Add the club's present members, so that they can log their visits."
  >
    view cell(row, field) {
      match field {
        "kind" => <span class="badge" class.primary={row.kind is :full}>{row.kind.label}</span>
        "joined" => "{dates.in_full(row.joined)}"
        "actions" => <RemoveButton row={row}/>
        else => "{@table.cell_text(row, field)}"
      }
    }
  </DataTable>

  if @is_adding {
    <EntryDialog
      title="Add a present member"
      date_label="Full member since"
      on.save={await Server.register.add(value.name, value.email, value.since)}
      on.close={@is_adding = false}
    />
  }
}

view RemoveButton(row: Row) {
  live decision = calls.deciding_on(row)

  fn remove() {
    question = "End the membership of {row.name}?"
    detail = "Their past visits stay in the averages."
    if await dialog.confirm(question, detail, accept: "End it", is_destructive: true) {
      await Server.register.remove(@decision.seen)
    }
  }

  <button
    class="ghost icon small"
    aria-label="End the membership of {row.name}"
    on.click={await remove()}
  >
    <Icon name={icons.user_minus}/>
  </button>
}
