// A closed day's claims as they were handed in, with their notes. It's where one is set aside or
// restored.
import calls
import time { Date }
import extra/data_table { DataTable, FilterOption }
import widgets/dialog
import ../../src/days { ClaimRef }
import ../../src/evidence { ClaimRow, Standing }
import ./agent_names { Namesakes, full_name }
import ./history_list { RulingList }
import ./layout { Field }

// The rows only have buttons while the supported minutes wait. `refusals` are by the system's id.
pub view ClaimTable(
  date: Date,
  rows: List<ClaimRow>,
  namesakes: Namesakes,
  refusals: Map<Text, Text>,
  is_waiting: Bool,
  edit is_open: Bool,
) {
  live named =
    rows.map(row => ClaimRow { ..row, agent: full_name(namesakes, row.agent_id, row.agent) })
  live columns = columns_for(is_waiting)
  live table = data_table.table(@named, row => row.id, @columns, default_sort: "times")

  // The dialog isn't in its row, which a filter may take away as soon as the claim is set aside.
  var doubted_id: Text? = none

  <details id="claims" open={@is_open}>
    <summary
      id="claims-heading"
      on.click={
        event.prevent_default()
        @is_open = not @is_open
      }
    >
      "The claims as they were handed in"
    </summary>
    <DataTable table={@table} label="Claims">
      view cell(row, field) {
        match field {
          "standing" => <div>
            <span class={if row.standing is :set_aside { "badge danger" } else { "muted" }}>
              {row.standing.label}
            </span>
            <RulingList rulings={row.rulings}/>
          </div>
          "actions" => if refusals.get(row.system_id) is some(reason) {
            <small class="muted">{reason}</small>
          } else {
            <RulingButton date={date} row={row} on.doubt={@doubted_id = row.id}/>
          }
          else => "{@table.cell_text(row, field)}"
        }
      }
    </DataTable>
  </details>
  if @doubted_id is some(id) and @named.first_where(row => row.id == id) is some(row) {
    <ReasonDialog date={date} row={row} on.close={@doubted_id = none}/>
  }
}

fn columns_for(is_waiting: Bool) -> List<data_table.Column> {
  standings = Standing.all.map(it => FilterOption { value: it.name, label: it.label })
  var columns: List<data_table.Column> = [
    data_table.column("agent", "Agent", cell_class: "agent-name"),
    data_table.column("system", "System", filter: true),
    data_table.column("times", "Times"),
    data_table.column("minutes", "Minutes"),
    data_table.column("note", "Note", cell_class: "wrap"),
    data_table.column("handed_in", "Handed in", sortable: false),
    data_table.column(
      "standing",
      "Status",
      filter: true,
      options: standings,
      cell_class: "wrap",
      searchable: false,
    ),
  ]
  if is_waiting {
    columns.push(
      data_table.column("actions", "Change", sortable: false, cell_class: "wrap", has_data: false)
    )
  }

  columns
}

fn ref_to(date: Date, row: ClaimRow) -> ClaimRef {
  ClaimRef { date, agent_id: row.agent_id, number: row.number, rulings: row.rulings.size }
}

fn title_of(row: ClaimRow) -> Text { "{row.agent}, {row.system}, {row.times}" }

view RulingButton(date: Date, row: ClaimRow, on.doubt) {
  live decision = calls.deciding_on(ref_to(date, row))

  if row.standing is :set_aside {
    <button
      class="small"
      aria-label="Restore {title_of(row)}"
      on.click={await Server.days.restore(@decision.seen)}
    >
      "Restore"
    </button>
  } else {
    <button class="small" aria-label="Set aside {title_of(row)}" on.click={on.doubt()}>
      "Set aside"
    </button>
  }
}

view ReasonDialog(date: Date, row: ClaimRow, on.close) {
  live decision = calls.deciding_on(ref_to(date, row))

  <dialog.Dialog aria-label="Set aside a claim" on.close={on.close()}>
    <form
      key={row.id}
      on.submit={
        await Server.days.set_aside(@decision.seen, form)
        await on.close()
      }
    >
      <h2>"Set aside this claim?"</h2>
      <strong class="doubted">{title_of(row)}</strong>
      <p class="muted">
        "It will back nobody, and its minutes become a remainder. Once the supported minutes are accepted that's final, and its agent reads your reason."
      </p>
      <Field label="Reason" name="reason" required autofocus/>
      <footer>
        <button type="button" class="ghost" on.click={on.close()}>"Cancel"</button>
        <button class="primary">"Set it aside"</button>
      </footer>
    </form>
  </dialog.Dialog>
}
