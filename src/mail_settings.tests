// These start the server as README.md tells a school to.
import calls
import server/scenarios { TestClient, anonymous, checkpoint, last_as_reply, mail_relay_address }
import ./account
import ./main
import ./people
import ./reset
import ./helpers/accounts { mailed_code }

with scenarios

const readme: Str = embed "../README.md"

fn advice() -> Str {
  readme.cut_text("## Putting it online").1 else panic("no such section")
}

// The indented lines, which are there to be copied.
fn school_settings() -> List<Text> {
  advice().lines().filter_map(line => line.strip_prefix("    ").map(it => Text(it)))
}

fn school_setting(name: Str) -> Text {
  school_settings().filter_map(line => line.strip_prefix("{name}=").map(it => Text(it))).first()
    else panic("README.md gives a school no {name}")
}

fn play_at_school(smtp: Str, scene: fn()) {
  // A scene's relay has a port of its own.
  relay: Text = if smtp.starts_with("127.0.0.1:") { mail_relay_address("smtp") } else { smtp }
  settings = school_settings().filter(it => not it.starts_with("SMTP=")) + ["SMTP={relay}"]
  scenarios.run(main.main, settings: settings.map(it => it[..]), scene)
}

// She calls the server by the name that its links have.
fn visitor() -> TestClient {
  anonymous().with_header("host", school_setting("SITE_URL").cut_text("://").1 else "")
}

fn admin() -> TestClient {
  signing_in =
    Server.account.sign_in(school_setting("ADMIN_EMAIL"), school_setting("ADMIN_PASSWORD"))
  visitor().with_login(visitor().post_call(signing_in))
}

fn invite_ann() -> calls.ExportCall<()> {
  Server.people.invite("Ann", "ann@example.com", :apprentice)
}

test "with each way of sending mail that a school is offered, an invitation arrives and works" {
  offered = advice().words().list().filter_map(word => word.strip_prefix("SMTP="))
  expect not offered.is_empty()
  play_at_school(offered[each(0..offered.size)], () => {
    since = checkpoint()
    admin().send(invite_ann())
    code = mailed_code("ann", since)
    mail = last_as_reply(since.outgoing_calls("MAIL ann@example.com"))
    expect mail.body.starts_with("{school_setting("SITE_URL")}/reset#{code}")
    visitor().send(Server.reset.set_password(code, "a-password"))
    expect visitor().send(Server.account.sign_in("ann@example.com", "a-password")) succeeds
  })
}

test "a school that would only log its links can't invite anyone, and no link is logged" {
  play_at_school("log", () => {
    since = checkpoint()
    expect admin().send(invite_ann()) fails e and e.message == "This site can't send email yet."
    scenarios.wait(1m)
    expect not since.was_logged("/reset#")
  })
}
