// A month's excused time as CSV, for whatever measures the agents' performance. An agent's rows
// never overlap, so their minutes can simply be added up.
import csv
import time { YearMonth }
import server/backend { Staff }
import server/http
import server/sheets
import server/verbs { Verbs }
import ../share/minutes { clock_text }
import ./account
import ./report
import ./state { State, database }
import ./tally

data Chosen is http.Query { month: YearMonth }

pub fn add_route(edit router: backend.Router) {
  router.read("GET /excused.csv", (staff: Staff, request: http.Request, chosen: Chosen) => {
    accounts = database.members().list().items
    emails = Map.of(accounts, member => (copy member.id, copy member.name))
    database.read(request, db => {
      sheet = excused_time(db, staff, chosen.month, emails) catch _ {
        panic("only an open day is refused, and those are skipped")
      }

      sheets.download("excused-{chosen.month}.csv", sheet)
    })
  })
}

fn excused_time(db: State, staff: Staff, month: YearMonth, emails: Map<Text, Text>) -> csv.Writer {
  var sheet = csv.Writer.for_people(',', [:general, :words])
  sheet.write_row(["Date", "Agent", "Email", "From", "Until", "Minutes"])
  for date in month.first_day().through(month.last_day()) {
    for agent_id, pieces in report.reviewed_pieces(db, staff, date) {
      email = emails.get(agent_id) else panic("an account that has been used is never removed")
      for span in tally.excused_spans(pieces) {
        sheet.write_row([
          "{date}",
          account.name_of(db, agent_id),
          email,
          clock_text(span.start),
          clock_text(span.end),
          "{span.length()}",
        ])
      }
    }
  }

  sheet
}
