// A closed day's claims as they were handed in, with their notes.
import extra/data_table { DataTable }
import ../../src/evidence { ClaimRow }
import ./agent_names { Namesakes, full_name }

pub view ClaimTable(rows: List<ClaimRow>, namesakes: Namesakes) {
  live named =
    rows.map(row => ClaimRow { ..row, agent: full_name(namesakes, row.agent_id, row.agent) })
  live columns = [
    data_table.column("agent", "Agent", cell_class: "agent-name"),
    data_table.column("system", "System", filter: true),
    data_table.column("times", "Times"),
    data_table.column("minutes", "Minutes"),
    data_table.column("note", "Note", cell_class: "wrap"),
    data_table.column("handed_in", "Handed in", sortable: false),
  ]
  live table = data_table.table(@named, row => row.id, @columns, default_sort: "times")

  <details>
    <summary>"The claims as they were handed in"</summary>
    <DataTable table={@table} label="Claims"/>
  </details>
}
