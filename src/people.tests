import test_tabs
import server/scenarios { TestClient, anonymous, checkpoint }
import ./account { mailed_code, signed_in }
import ./answers
import ./family
import ./krakow { Krakow, krakow }
import ./main { play }
import ./people
import ./reset
import ./roles { Role }
import ./visits { plan_visit }

// Returns someone whom the admin has invited, and their account's id.
pub fn invited(name: Str, role: Role = :member, mailbox: Str? = none) -> (TestClient, Text) {
  (admin, since) = (signed_in("admin"), checkpoint())
  login = mailbox else name
  admin.send(Server.people.invite(name, "{login}@example.com", role))
  anonymous().send(Server.reset.set_password(mailed_code(login, since), "a-password"))
  (signed_in(login), id_of(admin, login))
}

fn id_of(staff: TestClient, name: Str) -> Text {
  everyone = staff.send(Server.people.list())
  copy (everyone.first_where(it => it.email == "{name}@example.com") else panic("not listed")).id
}

test "an admin invites someone as staff, demotes them, and disables them"
    with scenarios, test_tabs {
  play(() => {
    (office, since) = (signed_in("admin").open_tab("/account"), checkpoint())
    office.click("People")
    office.type("Their name", "ann")
    office.type("Their email", "ann@example.com")
    office.type("Their role", "staff")
    office.click("Invite")
    anonymous().send(Server.reset.set_password(mailed_code("ann", since), "a-password"))

    ann = signed_in("ann")
    expect ann.send(Server.people.list()).size == 2
    office.click("Make ann@example.com member")
    expect ann.send(Server.people.list()) fails e and e.kind is :forbidden
    office.click("Disable ann@example.com")
    expect ann.send(Server.people.list()) fails e and e.kind is :signed_out
  })
}

test "deleting an invitation ends its link" with scenarios, test_tabs {
  play(() => {
    (admin, since) = (signed_in("admin"), checkpoint())
    admin.send(Server.people.invite("Ann", "ann@example.com", :member))
    (code, office) = (mailed_code("ann", since), admin.open_tab("/people"))
    office.click("Delete ann@example.com")
    expect not office.screen().contains("ann@example.com")
    expect anonymous().send(Server.reset.set_password(code, "a-password")) fails _
  })
}

test "someone who is disabled and enabled again finds everything as it was"
    with scenarios, test_tabs {
  play(() => {
    Krakow { maya, ida, leaving, .. } = krakow()
    plan_visit(maya, ida)
    maya.send(Server.answers.write(family.id_of(ida), leaving, "By night."))
    before = (ida.send(Server.family.me()), ida.send(Server.answers.mine()))
    office = signed_in("admin").open_tab("/people")
    office.click("Disable Ida@example.com")
    expect anonymous().send(Server.account.sign_in("Ida@example.com", "a-password")) fails _

    office.click("Enable Ida@example.com")
    back = signed_in("Ida")
    expect (back.send(Server.family.me()), back.send(Server.answers.mine())) == before
  })
}

test "staff can't give a role, or change their equals or an admin" with scenarios {
  play(() => {
    ((ann, _), _) = (invited("ann", :staff), invited("bo", :staff))
    inviting = Server.people.invite("cy", "cy@example.com", :staff)
    expect ann.send(inviting) fails e and e.kind is :forbidden
    for person in ann.send(Server.people.list()) {
      expect ann.send(Server.people.set_disabled(person.id, true)) fails e and e.kind is :forbidden
    }
  })
}

test "an admin can disable another, even the first, but not themselves" with scenarios {
  play(() => {
    ((ann, ann_id), first) = (invited("ann", :admin), signed_in("admin"))
    ann.send(Server.people.set_disabled(id_of(ann, "admin"), true))
    expect first.send(Server.people.list()) fails e and e.kind is :signed_out
    expect ann.send(Server.people.set_disabled(ann_id, true)) fails e and e.kind is :forbidden
  })
}
