import test_tabs
import server/scenarios { TestClient, anonymous, checkpoint }
import ./account { mailed_code, signed_in }
import ./classroom { four_in_twos }
import ./main { play }
import ./people
import ./reset
import ./roles { Role }

// Returns someone whom the admin has invited, and their account's id.
pub fn invited(name: Str, role: Role = :student) -> (TestClient, Text) {
  (admin, since) = (signed_in("admin"), checkpoint())
  admin.send(Server.people.invite(name, "{name}@example.com", role))
  anonymous().send(Server.reset.set_password(mailed_code(name, since), "a-password"))
  (signed_in(name), id_of(admin, name))
}

fn id_of(staff: TestClient, name: Str) -> Text {
  everyone = staff.send(Server.people.list())
  copy (everyone.first_where(it => it.email == "{name}@example.com") else panic("not listed")).id
}

test "an admin invites someone as a teacher, demotes them, and disables them"
    with scenarios, test_tabs {
  play(() => {
    (office, since) = (signed_in("admin").open_tab("/account"), checkpoint())
    office.click("People")
    office.click("Invite someone")
    office.type("Their name", "ann")
    office.type("Their email", "ann@example.com")
    office.type("Their role", "teacher")
    office.click("Invite")
    anonymous().send(Server.reset.set_password(mailed_code("ann", since), "a-password"))

    ann = signed_in("ann")
    expect ann.send(Server.people.list()).size == 2
    office.click("Change ann@example.com")
    office.click("Make student")
    expect ann.send(Server.people.list()) fails e and e.kind is :forbidden
    office.click("Change ann@example.com")
    office.click("Disable")
    expect ann.send(Server.people.list()) fails e and e.kind is :signed_out
  })
}

test "teachers can't give a role, or change their equals or an admin" with scenarios {
  play(() => {
    ((ann, _), _) = (invited("ann", :teacher), invited("bo", :teacher))
    inviting = Server.people.invite("cy", "cy@example.com", :teacher)
    expect ann.send(inviting) fails e and e.kind is :forbidden
    for person in ann.send(Server.people.list()) {
      expect ann.send(Server.people.set_disabled(person.id, true)) fails e and e.kind is :forbidden
    }
  })
}

test "an admin can disable another, even the first, but not themselves" with scenarios {
  play(() => {
    ((ann, ann_id), first) = (invited("ann", :admin), signed_in("admin"))
    ann.send(Server.people.set_disabled(id_of(ann, "admin"), true))
    expect first.send(Server.people.list()) fails e and e.kind is :signed_out
    expect ann.send(Server.people.set_disabled(ann_id, true)) fails e and e.kind is :forbidden
  })
}

test "a teacher can't enable or disable a student, even her own, but an admin can"
    with scenarios, test_tabs {
  play(() => {
    (room, admin) = (four_in_twos(), signed_in("admin"))
    for name in ["Ann", "Ben"] { _ = room.student(name) }
    (ann_id, ben_id) = (id_of(admin, "ann"), id_of(admin, "ben"))
    admin.send(Server.people.set_disabled(ann_id, true))
    for call in [
      Server.people.set_disabled(ann_id, false),
      Server.people.set_disabled(ben_id, true),
    ] {
      expect room.teacher.send(call) fails e and e.kind is :forbidden
    }

    desk = room.teacher.open_tab("/people")
    expect desk.is_visible("ann@example.com") and desk.is_visible("Invite someone")
    for name in ["ann", "ben"] { expect not desk.is_visible("Change {name}@example.com") }

    signing_in = Server.account.sign_in("ann@example.com", "a-password")
    expect anonymous().send(signing_in) fails e and e.kind is :forbidden
    office = admin.open_tab("/people")
    for step in ["Change ann@example.com", "Enable"] { office.click(step) }
    anonymous().send(signing_in)
  })
}

test "a teacher can withdraw an invitation, but not to free a disabled address"
    with scenarios, test_tabs {
  play(() => {
    ((tess, _), admin) = (invited("tess", :teacher), signed_in("admin"))
    tess.send(Server.people.invite("Cy", "cy@example.com", :student))
    tess.send(Server.people.invite("Dee", "dee@example.com", :student))
    cy_id = id_of(admin, "cy")
    admin.send(Server.people.set_disabled(cy_id, true))
    expect tess.post_call(Server.people.invite("Cy", "cy@example.com", :student)).status() == 409
    expect tess.send(Server.people.withdraw(cy_id)) fails e and e.kind is :forbidden

    desk = tess.open_tab("/people")
    expect not desk.is_visible("Change cy@example.com")
    desk.click("Change dee@example.com")
    expect not desk.is_visible("Disable")
    desk.click("Withdraw the invitation")
    admin.send(Server.people.withdraw(cy_id))
    expect tess.send(Server.people.list()).size == 2
  })
}
