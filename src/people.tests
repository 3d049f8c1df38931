import test_tabs { css, open_tab }
import server/scenarios { TestClient, anonymous, checkpoint }
import ./main { play }
import ./reset
import ./roles { Role }
import ./systems
import ./helpers/accounts { id_of, invited, mailed_code, signed_in }

test "an admin invites someone as a reviewer, demotes them, and disables them"
    with scenarios, test_tabs {
  play(() => {
    (office, since) = (signed_in("admin").open_tab("/account"), checkpoint())
    office.click("People")
    office.click("Invite someone")
    office.type("Their name", "ann")
    office.type("Their email", "ann@example.com")
    office.type("Their role", "Reviewer")
    office.click("Send invitation")
    anonymous().send(Server.reset.set_password(mailed_code("ann", since), "a-password"))

    ann = signed_in("ann")
    expect ann.send(Server.people.list()).size == 2
    office.click("Change ann@example.com")
    office.click("Make agent")
    expect ann.send(Server.people.list()) fails e and e.kind is :forbidden
    office.click("Change ann@example.com")
    office.click("Disable")
    expect office.texts(css("tbody .status")) == ["Active", "Disabled"]
    expect ann.send(Server.people.list()) fails e and e.kind is :signed_out
  })
}

test "reviewers can't give a role, or change their equals or an admin" with scenarios {
  play(() => {
    ((ann, _), _) = (invited("ann", :reviewer), invited("bo", :reviewer))
    inviting = Server.people.invite("cy", "cy@example.com", :reviewer)
    expect ann.send(inviting) fails e and e.kind is :forbidden
    for person in ann.send(Server.people.list()) {
      expect ann.send(Server.people.set_disabled(person.id, true)) fails e and e.kind is :forbidden
    }
  })
}

test "an admin can disable another, even the first, but not themselves" with scenarios {
  play(() => {
    ((ann, ann_id), first) = (invited("ann", :admin), signed_in("admin"))
    ann.send(Server.people.set_disabled(id_of(ann, "admin"), true))
    expect first.send(Server.people.list()) fails e and e.kind is :signed_out
    expect ann.send(Server.people.set_disabled(ann_id, true)) fails e and e.kind is :forbidden
  })
}

fn shared_addresses(staff: TestClient) -> List<Text> {
  staff.send(Server.people.namesakes()).values().sorted()
}

test "names are shared just when two systems couldn't have them" with scenarios {
  (other_name, is_shared) = each(
    ("José Ruiz", true),
    (" JOSÉ RUIZ ", true),
    ("Jose\u{301} Ruiz", true),
    ("Jose Ruiz", false),
    ("José Ruiz Gil", false),
  )
  play(() => {
    admin = signed_in("admin")
    admin.send(Server.people.invite("José Ruiz", "jr1@example.com", :agent))
    admin.send(Server.people.invite(other_name, "jr2@example.com", :agent))
    both: List<Text> = ["jr1@example.com", "jr2@example.com"]
    expect shared_addresses(admin) == if is_shared { both } else { [] }

    admin.send(Server.systems.add("José Ruiz"))
    expect (admin.post_call(Server.systems.add(other_name)).status() != 200) == is_shared
  })
}

test "a namesake counts in any role, even once they're disabled" with scenarios {
  role = each(Role.all)
  play(() => {
    ((ann, ann_id), admin) = (invited("ann"), signed_in("admin"))
    expect shared_addresses(admin).is_empty()
    (_, other_id) = invited("other", role, called: "Ann")
    admin.send(Server.people.set_disabled(other_id, true))

    found = admin.send(Server.people.namesakes())
    expect (found.size, found.get(ann_id), found.get(other_id))
      == (2, "ann@example.com", "other@example.com")
    expect ann.send(Server.people.namesakes()) fails e and e.kind is :forbidden
  })
}
