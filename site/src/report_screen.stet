// The month's excused time for each agent, and the faults that caused it.
import icons { Icon }
import locale
import router
import time { YearMonth }
import extra/data_table { DataTable }
import ../../share/minutes { length_text }
import ../../share/outcomes
import ../../src/center
import ../../src/people
import ../../src/report { AgentRow, Fault }
import ./agent_names { Namesakes, full_name }
import ./calendar { MonthPicker }
import ./layout { Shell }
import ./totals { TotalsBar, TotalsList, headline }

view ReportScreen(month: YearMonth) at "/report/{month}" in Shell {
  live found = await Server.report.get(month)
  live namesakes = await Server.people.namesakes()
  live today = await Server.center.today()
  live total = outcomes.add_up(@found.agents.map(row => row.totals))

  <title>"Report"</title>
  <header>
    <h1>"Report"</h1>
    <MonthPicker month={month} today={@today} on.pick={router.push("/report/{value}")}/>
    <a class="button primary" href="/excused.csv?month={month}" download>
      <Icon name={icons.download}/>"Download excused time"
    </a>
  </header>
  if @found.open_days > 0 {
    <p class="alert">
      <span>
        "This leaves out {@found.open_days.with_noun("day", "days")} with claims that "
        <a href="/review">"nobody has closed yet"</a> "."
      </span>
    </p>
  }
  if @found.agents.is_empty() {
    <p class="empty">"No day with claims has been closed in this month."</p>
  } else {
    <div class="card stack">
      <h2>{headline(@total)}</h2>
      <TotalsBar totals={@total}/>
      <TotalsList totals={@total}/>
    </div>
    <section class="agents">
      <h2>"By agent"</h2><AgentTable rows={@found.agents} namesakes={@namesakes}/>
    </section>
    <section class="faults">
      <h2>"When it was down for everyone"</h2><FaultTable rows={@found.faults}/>
    </section>
  }
}

view AgentTable(rows: List<AgentRow>, namesakes: Namesakes) {
  live named = rows.map(row => AgentRow { ..row, name: full_name(namesakes, row.id, row.name) })
  live columns = [
    data_table.column("name", "Agent", cell_class: "agent-name"),
    data_table.column("days", "Days"),
    data_table.column("excused", "Excused"),
    data_table.column("totals.backed", "Backed"),
    data_table.column("totals.granted", "Accepted"),
    data_table.column("totals.waiting", "Waiting"),
    data_table.column("totals.returned", "Returned"),
    data_table.column("set_aside", "Set aside"),
  ]
  live table = data_table.table(@named, row => row.id, @columns, default_sort: "name")

  <DataTable table={@table} label="Agents">
    view cell(row, field) {
      match field {
        "excused" => <strong>{length_text(row.excused)}</strong>
        "totals.backed" => <Length minutes={row.totals.backed}/>
        "totals.granted" => <Length minutes={row.totals.granted}/>
        "totals.waiting" => <Length minutes={row.totals.waiting}/>
        "totals.returned" => <Length minutes={row.totals.returned}/>
        "set_aside" if row.set_aside == 0 => <span class="muted">"–"</span>
        else => "{@table.cell_text(row, field)}"
      }
    }
  </DataTable>
}

view FaultTable(rows: List<Fault>) {
  live columns = [
    data_table.column("date", "Day"),
    data_table.column("system", "System", filter: true),
    data_table.column("times", "Times"),
    data_table.column("minutes", "Length"),
    data_table.column("agents", "Agents"),
  ]
  live table = data_table.table(
    rows,
    row => "{row.date} {row.times} {row.system}",
    @columns,
    default_sort: "date",
  )

  <DataTable table={@table} label="Faults" empty="No minutes were supported in this month.">
    view cell(row, field) {
      match field {
        "date" => <a href="/review/{row.date}">{locale.date(row.date)}</a>
        "minutes" => <Length minutes={row.minutes}/>
        else => "{@table.cell_text(row, field)}"
      }
    }
  </DataTable>
}

view Length(minutes: Int) {
  if minutes == 0 { <span class="muted">"–"</span> } else { "{length_text(minutes)}" }
}
