import calls { Edit }
import time { Date }
import server/scenarios { anonymous, kill, start }
import ./main { play }
import ./people
import ./remainders
import ./sheet
import ./systems
import ./helpers/accounts { id_of, invited, signed_in }
import ./helpers/actions {
  accept_day, close_day, doubt, lose, remainder, system_id, today, yesterday,
}
import ./helpers/answers { download, rows_of, spreadsheet_lines, spreadsheet_rows }
import ./helpers/sample_days { Center, bad_month, day_with }

test "the spreadsheet has each excused minute once, and only reviewers get it" with scenarios {
  play(() => {
    Center { ann, rae, .. } = bad_month()

    // Ann's 09:45–09:50 was accepted for the CRM too, and stays in her row for the phones.
    expect spreadsheet_lines(rae) == [
      `"2027-02-28","ann","ann@example.com","09:30","09:50","20","Phones"`,
      `"2027-02-28","ann","ann@example.com","09:50","10:05","15","CRM"`,
      `"2027-02-28","bo","bo@example.com","09:30","09:50","20","Phones"`,
      `"2027-02-28","cy","cy@example.com","09:30","09:50","20","Phones"`,
    ]

    expect download(ann).status() == 403 and download(anonymous()).status() == 401
  })
}

test "the spreadsheet covers just its month, and drops a decision that's undone" with scenarios {
  play(() => {
    Center { ann, bo, cy, rae } = bad_month()
    for agent in [ann, bo, cy] { lose(agent, "CRM", "00:00-00:05", on: today) }
    close_day(rae, today)
    for date in [today, Date { ..yesterday, day: 1 }] { accept_day(rae, date) }

    rae.send(Server.remainders.undo(remainder("ann", "CRM", "09:45", steps: 1)))
    expect spreadsheet_lines(rae).filter(line => line.contains("ann")) == [
      `"2027-02-01","ann","ann@example.com","23:53","24:00","7","CRM"`,
      `"2027-02-28","ann","ann@example.com","09:30","09:50","20","Phones"`,
    ]
    expect spreadsheet_lines(rae, "2027-03").filter(line => line.contains("ann"))
      == [`"2027-03-01","ann","ann@example.com","00:00","00:05","5","CRM"`]
    expect spreadsheet_lines(rae, "2027-01").is_empty()
  })
}

test "an agent who is disabled before the day closes still backs the others, and has a row"
    with scenarios {
  play(() => {
    (rae, _) = day_with(["ana ben cy: Phones 09:00-09:30"])
    rae.send(Server.people.set_disabled(id_of(rae, "cy"), true))
    close_day(rae)
    expect rae.send(Server.sheet.get(yesterday))?.totals.backed == 90
    accept_day(rae)
    expect spreadsheet_lines(rae) == [
      `"2027-02-28","ana","ana@example.com","09:00","09:30","30","Phones"`,
      `"2027-02-28","ben","ben@example.com","09:00","09:30","30","Phones"`,
      `"2027-02-28","cy","cy@example.com","09:00","09:30","30","Phones"`,
    ]
  })
}

fn rename(was: Str, now: Str) {
  _ = signed_in("admin").send(Server.systems.rename(system_id(was), Edit.of(Text(was), Text(now))))
}

test "each row has its system's name as it is now, even once that's retired" with scenarios {
  play(() => {
    (rae, _) = day_with(["ana ben cy: Phones 09:00-09:30"])
    close_day(rae)
    expect download(rae).body == "\u{feff}Date,Agent,Email,From,Until,Minutes,System\r\n"

    accept_day(rae)
    agents = ["ana", "ben", "cy"]
    expect spreadsheet_rows(rae) == agents.map(name => "{name}: 09:00 | 09:30 | 30 | Phones")

    east = `Phones, "east"`
    rename("Phones", east)
    signed_in("admin").send(Server.systems.set_retired(system_id(east), true))
    expect spreadsheet_rows(rae) == agents.map(name => "{name}: 09:00 | 09:30 | 30 | {east}")
    rename(east, "=1+1")
    expect spreadsheet_rows(rae) == agents.map(name => "{name}: 09:00 | 09:30 | 30 | '=1+1")
  })
}

test "a system's name is written as an agent's is" with scenarios {
  (name, written) = each(("=1+1", "'=1+1"), ("007", "'007"), ("3-4", "'3-4"), ("a;=b", "a;'=b"))
  play(() => {
    (ana, rae) = (invited("ana", called: name).0, invited("rae", :reviewer).0)
    lose(ana, name, "09:00-09:30")
    close_day(rae)
    rae.send(Server.remainders.accept(remainder("ana", name, "09:00")))
    expect spreadsheet_lines(rae) == [
      "\"2027-02-28\",\"{written}\",\"ana@example.com\",\"09:00\",\"09:30\",\"30\",\"{written}\"",
    ]
  })
}

test "time that runs straight on to another system gets another row" with scenarios {
  play(() => {
    (rae, _) = day_with(["ana ben cy: Phones 09:00-09:30", "ana ben cy: CRM 09:30-10:15"])
    close_day(rae)
    accept_day(rae)
    expect spreadsheet_rows(rae) == [
      "ana: 09:00 | 09:30 | 30 | Phones",
      "ana: 09:30 | 10:15 | 45 | CRM",
      "ben: 09:00 | 09:30 | 30 | Phones",
      "ben: 09:30 | 10:15 | 45 | CRM",
      "cy: 09:00 | 09:30 | 30 | Phones",
      "cy: 09:30 | 10:15 | 45 | CRM",
    ]
  })
}

test "supported minutes and an accepted remainder on one system make one row" with scenarios {
  play(() => {
    (rae, _) = day_with(["ben cy: Phones 09:00-09:30", "ana: Phones 08:55-09:40"])
    close_day(rae)
    accept_day(rae)
    rae.send(Server.remainders.accept(remainder("ana", "Phones", "08:55")))
    rae.send(Server.remainders.send_back(remainder("ana", "Phones", "09:30"), "Too late"))
    others = ["ben", "cy"].map(name => "{name}: 09:00 | 09:30 | 30 | Phones")
    expect spreadsheet_rows(rae) == others + ["ana: 08:55 | 09:30 | 35 | Phones"]

    rae.send(Server.remainders.undo(remainder("ana", "Phones", "08:55", steps: 1)))
    expect spreadsheet_rows(rae) == others + ["ana: 09:00 | 09:30 | 30 | Phones"]
  })
}

test "an agent's rows go by their start, and a restart changes nothing" with scenarios {
  play(() => {
    (rae, _) = day_with(["dee: CRM 10:20-10:30", "dee: Phones 10:10-10:20", "dee: CRM 10:00-10:10"])
    close_day(rae)
    for (system, from) in [("CRM", "10:20"), ("Phones", "10:10"), ("CRM", "10:00")] {
      rae.send(Server.remainders.accept(remainder("dee", system, from)))
    }

    (first, last) = ("dee: 10:00 | 10:10 | 10 | CRM", "dee: 10:20 | 10:30 | 10 | CRM")
    expect spreadsheet_rows(rae) == [first, "dee: 10:10 | 10:20 | 10 | Phones", last]
    before = Text(download(rae).body)
    kill()
    start([])
    expect download(rae).body == before

    rae.send(Server.remainders.undo(remainder("dee", "Phones", "10:10", steps: 1)))
    expect spreadsheet_rows(rae) == [first, last]
  })
}

test "a remainder that's left by setting a claim aside has its system too" with scenarios {
  play(() => {
    (rae, _) = day_with(["dee eli fay: CRM 23:00-00:00"])
    close_day(rae)
    doubt(rae, "dee")
    accept_day(rae)
    rae.send(Server.remainders.accept(remainder("eli", "CRM", "23:00")))
    expect spreadsheet_rows(rae) == ["eli: 23:00 | 24:00 | 60 | CRM"]
    expect download(signed_in("eli")).status() == 403
  })
}

test "a minute that's claimed for two systems is listed once, under one that was accepted"
    with scenarios {
  play(() => {
    (rae, _) = day_with(["dee: Phones 10:00-10:30", "dee: CRM 10:00-10:40"])
    close_day(rae)
    rae.send(Server.remainders.accept(remainder("dee", "CRM", "10:00")))
    expect spreadsheet_rows(rae) == ["dee: 10:00 | 10:40 | 40 | CRM"]
    rae.send(Server.remainders.send_back(remainder("dee", "Phones", "10:00"), "No ticket"))
    expect spreadsheet_rows(rae) == ["dee: 10:00 | 10:40 | 40 | CRM"]

    // Phones was added first, so it wins the tie, whatever it's called.
    rae.send(Server.remainders.undo(remainder("dee", "Phones", "10:00", steps: 1)))
    rae.send(Server.remainders.accept(remainder("dee", "Phones", "10:00", steps: 2)))
    rest = "dee: 10:30 | 10:40 | 10 | CRM"
    expect spreadsheet_rows(rae) == ["dee: 10:00 | 10:30 | 30 | Phones", rest]
    rename("Phones", "Audio")
    expect spreadsheet_rows(rae) == ["dee: 10:00 | 10:30 | 30 | Audio", rest]
  })
}

test "accepting a remainder leaves supported minutes under the system that colleagues backed"
    with scenarios {
  (times, expected): (Str, List<Text>) = each(
    ("09:09-10:00", ["09:09 | 09:10 | 1 | CRM", "09:10 | 10:00 | 50 | Phones"]),
    (
      "09:00-10:30",
      ["09:00 | 09:10 | 10 | CRM", "09:10 | 10:00 | 50 | Phones", "10:00 | 10:30 | 30 | CRM"],
    ),
  )
  play(() => {
    (rae, _) = day_with(["ana ben cy: Phones 09:10-10:00", "ana: CRM {times}"])
    close_day(rae)
    accept_day(rae)
    rae.send(Server.remainders.accept(remainder("ana", "CRM", times[..5])))
    expect rows_of(rae, "ana") == expected
    rae.send(Server.remainders.undo(remainder("ana", "CRM", times[..5], steps: 1)))
    expect rows_of(rae, "ana") == ["09:10 | 10:00 | 50 | Phones"]
  })
}

test "a minute that's supported for two systems stays with the row that's running" with scenarios {
  play(() => {
    (rae, _) = day_with(["ana ben cy: Phones 09:00-09:30", "ana ben cy: CRM 09:20-10:00"])
    close_day(rae)
    accept_day(rae)
    expect spreadsheet_rows(rae) == ["ana", "ben", "cy"].flat_map(name => [
      "{name}: 09:00 | 09:30 | 30 | Phones",
      "{name}: 09:30 | 10:00 | 30 | CRM",
    ])
  })
}
