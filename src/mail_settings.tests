// These start the server as README.md tells a school to.
import calls
import server/scenarios { anonymous, checkpoint, last_as_reply, mail_relay_address }
import ./account { mailed_code, signed_in }
import ./main
import ./people
import ./reset

with scenarios

const readme: Str = embed "../README.md"

fn advice() -> Str {
  readme.cut_text("## Putting it online").1 else panic("no such section")
}

// A scene's relay has a port of its own.
fn in_a_scene(setting: Str) -> Text {
  if setting.starts_with("SMTP=127.0.0.1:") { "SMTP={mail_relay_address("smtp")}" } else { setting }
}

fn play_at_school(smtp: Str, scene: fn()) {
  settings: [Str] = [
    "HOSTS=nas.lan",
    "STET_BEHIND_PROXY=none",
    "ADMIN_EMAIL=admin@example.com",
    "ADMIN_PASSWORD=a-password",
    in_a_scene(smtp),
    "MAIL_FROM=app@example.com",
    "SITE_URL=http://nas.lan:8080",
  ]

  scenarios.run(main.main, settings: settings, scene)
}

fn invite_ann() -> calls.ExportCall<()> {
  Server.people.invite("Ann", "ann@example.com", :apprentice)
}

test "a school can invite someone with each way of sending mail that it's offered" {
  offered = advice().words().list().filter(word => word.starts_with("SMTP="))
  smtp = offered[each(0..offered.size)]
  play_at_school(smtp.strip_suffix(",") else smtp, () => signed_in("admin").send(invite_ann()))
}

test "a school that would only log its links can't invite anyone, and no link is logged" {
  play_at_school("SMTP=log", () => {
    since = checkpoint()
    expect signed_in("admin").send(invite_ann()) fails e
      and e.message == "This site can't send email yet."
    scenarios.wait(1m)
    expect not since.was_logged("/reset#")
  })
}

// The indented lines, which are there to be copied.
fn school_settings() -> List<Text> {
  advice().lines().filter_map(line => line.strip_prefix("    ").map(it => Text(it)))
}

fn school_setting(name: Str) -> Text {
  school_settings().filter_map(line => line.strip_prefix("{name}=").map(it => Text(it))).first()
    else panic("README.md gives a school no {name}")
}

test "with README.md's settings as they're written, an invitation arrives and its link works" {
  site_url = school_setting("SITE_URL")
  settings = school_settings().map(in_a_scene)
  scenarios.run(main.main, settings: settings.map(it => it[..]), () => {
    visitor = anonymous().with_header("host", site_url.cut_text("://").1 else "")
    signing_in =
      Server.account.sign_in(school_setting("ADMIN_EMAIL"), school_setting("ADMIN_PASSWORD"))
    (admin, since) = (visitor.with_login(visitor.post_call(signing_in)), checkpoint())
    admin.send(invite_ann())
    code = mailed_code("ann", since)
    mail = last_as_reply(since.outgoing_calls("MAIL ann@example.com"))
    expect mail.body.starts_with("{site_url}/reset#{code}")
    visitor.send(Server.reset.set_password(code, "a-password"))
    visitor.send(Server.account.sign_in("ann@example.com", "a-password"))
  })
}
