// Leaving a page idle, and telling which cover it shows.
import test_tabs { BrowserTab, wait }
import server/scenarios

// A long wait in fewer jumps, for a test that has many cases.
pub fn idle_for(time: Duration) {
  scenarios.wait(time - 2m, jumps: 5)
  wait(2m)
}

pub fn asks_for_sign_in(tab: BrowserTab) -> Bool { tab.is_visible("Your session has ended.") }

// All that a page shows, after the line for its address.
fn all_shown(tab: BrowserTab) -> List<Text> { tab.screen().lines()[1..].map(line => Text(line)) }

pub fn shows_only_the_sign_in(tab: BrowserTab) -> Bool {
  all_shown(tab) == [
    "(dialog: Sign in again)",
    "Welcome",
    `Email <Email: "">`,
    `Password <Password: "">`,
    "[Sign in] [Forgot your password?]",
    "New here? Ask your instructor for an invitation.",
    "Your session has ended.",
    "[Continue as a visitor]",
  ]
}

pub fn shows_only_that_it_was_left_idle(tab: BrowserTab) -> Bool {
  all_shown(tab) == [
    "(dialog: Left idle)",
    "This page was left idle while it couldn't reach the server, so it has been hidden.",
    "[Carry on]",
  ]
}
