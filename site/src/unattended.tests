// A scene's network can't answer in the server's place, so these use a fake one.
import test_server { TestRequest, TestResponse, text_response }
import test_tabs { css, open_tab, wait }

fn answer(status: Int, content_type: Str, body: Str) -> TestResponse {
  var response = text_response(status, body)
  response.headers.push(("content-type", content_type))
  response
}

// The real server answers until there's something in its way.
type Network { in_the_way: TestResponse? = none }

Network is Server {
  fn handle(edit self, request: TestRequest) -> TestResponse? {
    if @in_the_way is some(response) { return copy response }
    if request.path.starts_with("/_calls/account/me") {
      return answer(200, "application/json", `{"name": "Ann", "role": "apprentice"}`)
    }

    if request.path == "/healthz" { answer(200, "text/plain", "ok") } else { none }
  }
}

test "an idle page hides while a Wi-Fi sign-in answers every request"
    with test_tabs, Server = Network {} {
  tab = open_tab("/guide")
  Server.in_the_way = answer(200, "text/html", "<h1>Sign in to the Wi-Fi</h1>")
  wait(25m)
  expect tab.is_visible("Log out")
  wait(10m)
  expect not tab.is_visible("Log out") and tab.has_text(css("dialog"), "left idle")
}
