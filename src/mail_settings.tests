// These start the server as README.md tells a school to.
import calls
import server/scenarios { checkpoint, mail_relay_address }
import ./account { signed_in }
import ./main
import ./people

with scenarios

const readme: Str = embed "../README.md"

fn advice() -> Str {
  readme.cut_text("## Putting it online").1 else panic("no such section")
}

// A scene's relay has a port of its own.
fn in_a_scene(setting: Str) -> Text {
  if setting.starts_with("SMTP=127.0.0.1:") { "SMTP={mail_relay_address("smtp")}" } else { setting }
}

fn play_at_school(smtp: Str, scene: fn()) {
  settings: [Str] = [
    "HOSTS=nas.lan",
    "STET_BEHIND_PROXY=none",
    "ADMIN_EMAIL=admin@example.com",
    "ADMIN_PASSWORD=a-password",
    in_a_scene(smtp),
    "MAIL_FROM=app@example.com",
    "SITE_URL=http://nas.lan:8080",
  ]

  scenarios.run(main.main, settings: settings, scene)
}

fn invite_ann() -> calls.ExportCall<()> {
  Server.people.invite("Ann", "ann@example.com", :apprentice)
}

test "a school can invite someone with each way of sending mail that it's offered" {
  offered = advice().words().list().filter(word => word.starts_with("SMTP="))
  smtp = offered[each(0..offered.size)]
  play_at_school(smtp.strip_suffix(",") else smtp, () => signed_in("admin").send(invite_ann()))
}

test "a school that would only log its links can't invite anyone, and no link is logged" {
  play_at_school("SMTP=log", () => {
    since = checkpoint()
    expect signed_in("admin").send(invite_ann()) fails e
      and e.message == "This site can't send email yet."
    scenarios.wait(1m)
    expect not since.was_logged("/reset#")
  })
}
