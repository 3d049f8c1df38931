// A month's excused time as CSV, for whatever measures the agents' performance. An agent's rows
// never overlap, so their minutes can simply be added up.
import csv
import time { YearMonth }
import server/backend { Staff }
import server/http
import server/sheets
import server/verbs { Verbs }
import ../share/minutes { clock_text }
import ./account
import ./excused
import ./state { State, database }
import ./systems

data Chosen is http.Query { month: YearMonth }

pub fn add_route(edit router: backend.Router) {
  router.read("GET /excused.csv", (staff: Staff, request: http.Request, chosen: Chosen) => {
    accounts = database.members().list().items
    emails = Map.of(accounts, member => (copy member.id, copy member.name))
    database.read(request, db => {
      sheet = excused_time(db, staff, chosen.month, emails) catch _ {
        panic("only an open day is refused, and those are skipped")
      }

      sheets.download("excused-{chosen.month}.csv", sheet)
    })
  })
}

fn excused_time(db: State, staff: Staff, month: YearMonth, emails: Map<Text, Text>) -> csv.Writer {
  var sheet =
    csv.Writer.for_people(',', [:general, :words, :general, :general, :general, :general, :words])
  sheet.write_row(["Date", "Agent", "Email", "From", "Until", "Minutes", "System"])

  // Each row is freed once it's written, which leaves a very large month more room for its text.
  for row in take excused.rows(db, staff, month.first_day(), month.last_day()) {
    email = emails.get(row.agent_id) else panic("an account that has been used is never removed")
    sheet.write_row([
      "{row.date}",
      account.name_of(db, row.agent_id),
      email,
      clock_text(row.span.start),
      clock_text(row.span.end),
      "{row.span.length()}",
      systems.name_of(db, row.system_id),
    ])
  }

  sheet
}
