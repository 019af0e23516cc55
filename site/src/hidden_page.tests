// A scene's network can't answer in the server's place, so these use a fake one.
import test_server { TestRequest, TestResponse, text_response }
import test_tabs { css, open_tab, wait }

fn answer(status: Int, content_type: Str, body: Str) -> TestResponse {
  var response = text_response(status, body)
  response.headers.push(("content-type", content_type))
  response
}

type Blocked = everything | calls | posts

// The real server answers, unless something is in the way of the requests that are `blocked`.
type Network { in_the_way: TestResponse? = none, blocked: Blocked = :everything }

Network is Server {
  fn handle(edit self, request: TestRequest) -> TestResponse? {
    is_blocked = match @blocked {
      :everything => true
      :calls => request.path.starts_with("/_calls/")
      :posts => request.method == "POST"
    }

    if is_blocked and @in_the_way is some(response) { return copy response }
    if request.path.starts_with("/_calls/account/me") {
      return answer(200, "application/json", `{"name": "Ann", "role": "apprentice"}`)
    }

    if request.path == "/healthz" { answer(200, "text/plain", "ok") } else { none }
  }
}

test "an idle page hides while a Wi-Fi sign-in answers every request"
    with test_tabs, Server = Network {} {
  tab = open_tab("/guide")
  Server.in_the_way = answer(200, "text/html", "<h1>Sign in to the Wi-Fi</h1>")
  wait(25m)
  expect tab.is_visible("Log out")
  wait(10m)
  expect not tab.is_visible("Log out") and tab.has_text(css("dialog"), "left idle")
}

test "an idle page shows while the real server answers, and is hidden while anything else does"
    with test_tabs, Server = Network {} {
  set_time_limit(3m)
  blocked = each(Blocked.all)
  response = each(
    answer(200, "text/html", "<h1>Down for maintenance</h1>"),
    answer(200, "text/plain", "ok"),
    answer(200, "application/json", `{"status": "ok"}`),
    answer(200, "application/json", "null"),
    answer(403, "text/html", "<h1>Blocked</h1>"),
    answer(502, "text/html", "<h1>Bad gateway</h1>"),
    answer(200, "text/html", "").after(24h),
  )

  tab = open_tab("/guide")
  wait(31m)
  expect tab.is_visible("Log out")
  Server.blocked = blocked
  Server.in_the_way = response
  wait(2m)
  expect tab.has_text(css("dialog"), "left idle")
  tab.click("Carry on")
  wait(1m)
  expect not tab.is_visible("Log out")

  Server.in_the_way = none
  wait(1m)
  tab.click("Carry on")
  expect tab.is_visible("Log out")
}
