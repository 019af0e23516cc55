import test_tabs { BrowserTab, css, open_tab }
import server/scenarios { TestClient, anonymous, checkpoint }
import ./account { mailed_code, signed_in }
import ./main { play }
import ./people
import ./reset
import ./roles { Role }
import ./boards

// Returns someone whom the admin has invited, and their account's id.
pub fn invited(name: Str, role: Role = :apprentice) -> (TestClient, Text) {
  (admin, since) = (signed_in("admin"), checkpoint())
  admin.send(Server.people.invite(name, "{name}@example.com", role))
  anonymous().send(Server.reset.set_password(mailed_code(name, since), "a-password"))
  (signed_in(name), id_of(admin, name))
}

pub fn id_of(staff: TestClient, name: Str) -> Text {
  everyone = staff.send(Server.people.list())
  copy (everyone.first_where(it => it.email == "{name}@example.com") else panic("not listed")).id
}

test "an admin invites an instructor, demotes them, and disables them" with scenarios, test_tabs {
  play(() => {
    (office, since) = (signed_in("admin").open_tab("/account"), checkpoint())
    office.click("People")
    office.click("Invite someone")
    office.type("Their name", "ann")
    office.type("Their email", "ann@example.com")
    office.type("Their role", "instructor")
    office.click("Invite")
    anonymous().send(Server.reset.set_password(mailed_code("ann", since), "a-password"))

    ann = signed_in("ann")
    expect ann.send(Server.people.list()).size == 2
    office.click("Change ann@example.com")
    office.click("Make an apprentice")
    office.click("Change the role")
    expect ann.send(Server.people.list()) fails e and e.kind is :forbidden
    office.click("Change ann@example.com")
    office.click("Disable")
    expect ann.send(Server.people.list()) fails e and e.kind is :signed_out
  })
}

const sees_the_answers = "They'll see every planted fault and everyone's findings."
const knows_the_answers = "They may know the faults that are planted now."

fn question(tab: BrowserTab) -> Text { tab.texts(css("dialog[open]")).last() else "" }

fn role_of(name: Str) -> Role? {
  signed_in("admin").send(Server.people.list()).first_where(it => it.name == name)?.role
}

test "every change of role asks first, with its own warning, and cancelling changes nothing"
    with scenarios, test_tabs {
  (from, to, asked) = each(
    (Role.apprentice, Role.instructor, "Make ann an instructor? {sees_the_answers}"),
    (Role.apprentice, Role.admin, "Make ann an admin? {sees_the_answers}"),
    (Role.instructor, Role.apprentice, "Make ann an apprentice? {knows_the_answers}"),
    (Role.admin, Role.apprentice, "Make ann an apprentice? {knows_the_answers}"),
    (Role.instructor, Role.admin, "Make ann an admin?"),
    (Role.admin, Role.instructor, "Make ann an instructor?"),
  )
  play(() => {
    (ann, _) = invited("ann", from)
    office = signed_in("admin").open_tab("/people")
    for (answer, role) in [("Cancel", from), ("Change the role", to)] {
      office.click("Change ann@example.com")
      office.click("Make an {to.name}")
      expect question(office) == "{asked} Cancel Change the role" and role_of("ann") == from
      office.click(answer)
      expect role_of("ann") == role
      expect (ann.send(Server.boards.list()) fails _) == (role is :apprentice)
    }
  })
}

test "inviting someone again asks first if that would change her role" with scenarios, test_tabs {
  role = each(Role.apprentice, Role.instructor)
  play(() => {
    admin = signed_in("admin")
    admin.send(Server.people.invite("ann", "ann@example.com", :apprentice))
    office = admin.open_tab("/people")
    office.click("Invite someone")
    office.type("Their name", "ann")
    office.type("Their email", "Ann@Example.com")
    office.type("Their role", role.name)
    office.click("Invite")
    if role is :instructor {
      expect question(office).starts_with("Make ann an instructor? {sees_the_answers}")
      office.press("escape")
      expect role_of("ann") == Role.apprentice
      office.click("Invite")
      office.click("Change the role")
    }

    expect office.is_visible("The invitation is on its way.") and role_of("ann") == role
  })
}

test "instructors can't give a role, or change their equals or an admin" with scenarios {
  play(() => {
    ((ann, _), _) = (invited("ann", :instructor), invited("bo", :instructor))
    inviting = Server.people.invite("cy", "cy@example.com", :instructor)
    expect ann.send(inviting) fails e and e.kind is :forbidden
    for person in ann.send(Server.people.list()) {
      expect ann.send(Server.people.set_disabled(person.id, true)) fails e and e.kind is :forbidden
    }
  })
}

test "nobody but an admin changes a role, by either call" with scenarios {
  (caller_role, role) = (each(Role.apprentice, Role.instructor), each(Role.all))
  play(() => {
    (admin, (caller, _)) = (signed_in("admin"), invited("ann", caller_role))
    for pending in Role.all {
      admin.send(Server.people.invite(pending.name, "new-{pending.name}@example.com", pending))
    }

    everyone = admin.send(Server.people.list())
    for person in everyone {
      expect caller.send(Server.people.set_role(person.id, role)) fails e and e.kind is :forbidden
      is_sent =
        caller.post_call(Server.people.invite(person.name, person.email, role)).status() == 200
      expect is_sent
        == (caller_role is :instructor and role is :apprentice and person.name == "apprentice")
    }

    expect admin.send(Server.people.list()) == everyone
  })
}

test "an admin can disable another, even the first, but not themselves" with scenarios {
  play(() => {
    ((ann, ann_id), first) = (invited("ann", :admin), signed_in("admin"))
    ann.send(Server.people.set_disabled(id_of(ann, "admin"), true))
    expect first.send(Server.people.list()) fails e and e.kind is :signed_out
    expect ann.send(Server.people.set_disabled(ann_id, true)) fails e and e.kind is :forbidden
  })
}

test "an instructor corrects a name, and an apprentice can't" with scenarios, test_tabs {
  play(() => {
    ((ivy, _), (ann, ann_id)) = (invited("ivy", :instructor), invited("ann"))
    expect ann.send(Server.people.rename(ann_id, Edit.of("ann", "Bo"))) fails e
      and e.kind is :forbidden
    tab = ivy.open_tab("/people")
    tab.click("Change ann@example.com")
    tab.click("Rename")
    tab.type("Their name", "Ann Okafor")
    tab.click("Save")
    expect tab.texts(css("tbody tr")) == [
      "Admin admin@example.com Admin",
      "Ann Okafor ann@example.com Apprentice",
      "ivy ivy@example.com Instructor",
    ]
  })
}
