import server/scenarios { anonymous }
import ./days { Center }
import ./main { play }
import ./report { bad_month }

test "the spreadsheet has each excused minute once, and only reviewers get it" with scenarios {
  play(() => {
    Center { ann, rae, .. } = bad_month()
    address = "/excused.csv?month=2027-02"

    // Ann's row joins her supported minutes to the overlapping ones that were accepted for the CRM.
    expect rae.get(address).body.lines()[1..].map(line => Text(line.trim())) == [
      `"2027-02-28","ann","ann@example.com","09:30","10:05","35"`,
      `"2027-02-28","bo","bo@example.com","09:30","09:50","20"`,
      `"2027-02-28","cy","cy@example.com","09:30","09:50","20"`,
    ]

    expect ann.get(address).status() == 403 and anonymous().get(address).status() == 401
  })
}
