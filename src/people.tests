import test_tabs { BrowserTab, css, open_tab }
import server/scenarios { anonymous, checkpoint }
import ./account
import ./boards
import ./main { play }
import ./reset
import ./roles { Role }
import ./helpers/accounts { id_of, invited, mailed_code, sign_in_by_form, signed_in }
import ./helpers/pages { ticked_places }
import ./helpers/school { handing_in, is_turned_away, set_up_board_1, sign_out_board }

test "an admin invites an instructor, demotes them, and disables them" with scenarios, test_tabs {
  play(() => {
    (office, since) = (signed_in("admin").open_tab("/account"), checkpoint())
    office.click("People")
    office.click("Invite someone")
    office.type("Their name", "ann")
    office.type("Their email", "ann@example.com")
    office.type("Their role", "instructor")
    office.click("Invite")
    anonymous().send(Server.reset.set_password(mailed_code("ann", since), "a-password"))

    ann = signed_in("ann")
    expect ann.send(Server.people.list()).size == 2
    office.click("Change ann@example.com")
    office.click("Make an apprentice")
    office.click("Change the role")
    expect ann.send(Server.people.list()) fails e and e.kind is :forbidden
    office.click("Change ann@example.com")
    office.click("Disable")
    expect ann.send(Server.people.list()) fails e and e.kind is :signed_out
  })
}

fn names_listed(tab: BrowserTab) -> List<Text> { tab.texts(css("tbody tr > :first-child")) }

// Returns the code in her mailed link.
fn invite_ann(office: BrowserTab) -> Text {
  since = checkpoint()
  office.click("Invite someone")
  office.type("Their name", "ann")
  office.type("Their email", "ann@example.com")
  office.click("Invite")
  mailed_code("ann", since)
}

fn choose_password(code: Str) -> BrowserTab {
  tab = open_tab("/reset#{code}")
  tab.type("Password", "a-password")
  tab.click("Set password")
  tab
}

test "withdrawing an invitation ends its link, and frees its address" with scenarios, test_tabs {
  play(() => {
    office = signed_in("admin").open_tab("/people")
    first_code = invite_ann(office)
    expect names_listed(office) == ["Admin", "ann Invited"]
    for target in ["Change ann@example.com", "Withdraw the invitation"] { office.click(target) }
    expect names_listed(office) == ["Admin"]
    refused = choose_password(first_code)
    expect refused.texts(css("[role=alert]")) == ["This link has been used or has expired."]
      and not refused.is_visible("Sign in with it")
    expect anonymous().send(Server.account.sign_in("ann@example.com", "a-password")) fails _
    refused.close()

    tab = choose_password(invite_ann(office))
    tab.click("Sign in with it")
    sign_in_by_form(tab, "ann", "a-password")
    expect tab.is_visible("Your bench")
  })
}

test "a disabled apprentice keeps her board, and finds her ticks once she's enabled"
    with scenarios, test_tabs {
  play(() => {
    (admin, ann) = (set_up_board_1(), invited("ann"))
    _ = sign_out_board(ann)
    _ = handing_in(ann, [3, 8])
    office = admin.open_tab("/people")
    for target in ["Change ann@example.com", "Disable"] { office.click(target) }
    expect names_listed(office) == ["Admin", "ann Disabled"]
    tab = open_tab("/")
    sign_in_by_form(tab, "ann", "a-password")
    expect tab.texts(css("[role=alert]")) == ["That account has been disabled."]
      and not tab.is_visible("Log out")
    office.click("Apprentices")
    expect office.is_visible("There are no apprentices yet. Invite them under People.")
    expect admin.send(Server.boards.details(1)).holder?.name == "ann"
    expect is_turned_away(invited("bo"))

    for target in ["People", "Change ann@example.com", "Enable"] { office.click(target) }
    sign_in_by_form(tab, "ann", "a-password")
    expect tab.is_visible("You have board 1")
    expect ticked_places(tab) == ["3 Junction box", "8 Pull switch"]
  })
}

const sees_the_answers = "They'll see every planted fault and everyone's findings."
const knows_the_answers = "They may know the faults that are planted now."

fn question(tab: BrowserTab) -> Text { tab.texts(css("dialog[open]")).last() else "" }

fn role_of(name: Str) -> Role? {
  signed_in("admin").send(Server.people.list()).first_where(it => it.name == name)?.role
}

test "every change of role asks first, with its own warning, and cancelling changes nothing"
    with scenarios, test_tabs {
  (from, to, asked) = each(
    (Role.apprentice, Role.instructor, "Make ann an instructor? {sees_the_answers}"),
    (Role.apprentice, Role.admin, "Make ann an admin? {sees_the_answers}"),
    (Role.instructor, Role.apprentice, "Make ann an apprentice? {knows_the_answers}"),
    (Role.admin, Role.apprentice, "Make ann an apprentice? {knows_the_answers}"),
    (Role.instructor, Role.admin, "Make ann an admin?"),
    (Role.admin, Role.instructor, "Make ann an instructor?"),
  )
  play(() => {
    ann = invited("ann", from)
    office = signed_in("admin").open_tab("/people")
    for (answer, role) in [("Cancel", from), ("Change the role", to)] {
      office.click("Change ann@example.com")
      office.click("Make an {to.name}")
      expect question(office) == "{asked} Cancel Change the role" and role_of("ann") == from
      office.click(answer)
      expect role_of("ann") == role
      expect (ann.send(Server.boards.list()) fails _) == (role is :apprentice)
    }
  })
}

test "inviting someone again asks first if that would change her role" with scenarios, test_tabs {
  role = each(Role.apprentice, Role.instructor)
  play(() => {
    admin = signed_in("admin")
    admin.send(Server.people.invite("ann", "ann@example.com", :apprentice))
    office = admin.open_tab("/people")
    office.click("Invite someone")
    office.type("Their name", "ann")
    office.type("Their email", "Ann@Example.com")
    office.type("Their role", role.name)
    office.click("Invite")
    if role is :instructor {
      expect question(office).starts_with("Make ann an instructor? {sees_the_answers}")
      office.press("escape")
      expect role_of("ann") == Role.apprentice
      office.click("Invite")
      office.click("Change the role")
    }

    expect office.is_visible("The invitation is on its way.") and role_of("ann") == role
  })
}

test "instructors can't give a role, or change their equals or an admin" with scenarios {
  play(() => {
    (ann, _) = (invited("ann", :instructor), invited("bo", :instructor))
    inviting = Server.people.invite("cy", "cy@example.com", :instructor)
    expect ann.send(inviting) fails e and e.kind is :forbidden
    for person in ann.send(Server.people.list()) {
      expect ann.send(Server.people.set_disabled(person.id, true)) fails e and e.kind is :forbidden
    }
  })
}

test "nobody but an admin changes a role, by either call" with scenarios {
  (caller_role, role) = (each(Role.apprentice, Role.instructor), each(Role.all))
  play(() => {
    (admin, caller) = (signed_in("admin"), invited("ann", caller_role))
    for pending in Role.all {
      admin.send(Server.people.invite(pending.name, "new-{pending.name}@example.com", pending))
    }

    everyone = admin.send(Server.people.list())
    for person in everyone {
      expect caller.send(Server.people.set_role(person.id, role)) fails e and e.kind is :forbidden
      is_sent =
        caller.post_call(Server.people.invite(person.name, person.email, role)).status() == 200
      expect is_sent
        == (caller_role is :instructor and role is :apprentice and person.name == "apprentice")
    }

    expect admin.send(Server.people.list()) == everyone
  })
}

test "an admin can disable another, even the first, but not themselves" with scenarios {
  play(() => {
    (ann, first) = (invited("ann", :admin), signed_in("admin"))
    ann.send(Server.people.set_disabled(id_of(ann, "admin"), true))
    expect first.send(Server.people.list()) fails e and e.kind is :signed_out
    expect ann.send(Server.people.set_disabled(id_of(ann, "ann"), true)) fails e
      and e.kind is :forbidden
  })
}

test "an instructor corrects a name, and an apprentice can't" with scenarios, test_tabs {
  play(() => {
    (ivy, ann) = (invited("ivy", :instructor), invited("ann"))
    expect ann.send(Server.people.rename(id_of(ivy, "ann"), Edit.of("ann", "Bo"))) fails e
      and e.kind is :forbidden
    tab = ivy.open_tab("/people")
    tab.click("Change ann@example.com")
    tab.click("Rename")
    tab.type("Their name", "Ann Okafor")
    tab.click("Save")
    expect tab.texts(css("tbody tr")) == [
      "Admin admin@example.com Admin",
      "Ann Okafor ann@example.com Apprentice",
      "ivy ivy@example.com Instructor",
    ]
  })
}
