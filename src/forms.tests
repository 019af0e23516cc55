// What has to be true of every form in helpers/every_form.tests, while its page is showing.
import test_tabs { BrowserTab, wait }
import server/scenarios
import ./boards
import ./main { play }
import ./helpers/accounts { invited }
import ./helpers/every_form { Form, entries, open_fields, open_form }
import ./helpers/school { add_board, repair_call, work_on }

with scenarios, test_tabs

test "what other people add or do elsewhere changes none of a form's fields" {
  form = each(Form.all)
  play(() => {
    tab = open_fields(form)
    shown = entries(form).map(((field, _)) => tab.value(field))
    ivy = invited("ivy", :instructor)
    add_board(ivy, 2, [(1, :failed_part)])
    ivy.send(Server.boards.set_aside(1, true))
    for name in ["bo", "cy"] { work_on(invited(name), 2, [8]) }
    ivy.send(repair_call(ivy, 2, :reset))
    wait(3s)
    expect entries(form).map(((field, _)) => tab.value(field)) == shown
  })
}

// ## Leaving a form half filled in

type Exit = reload | back

fn leave_and_return(tab: BrowserTab, exit: Exit) {
  address = tab.address()
  match exit {
    :reload => tab.reload()
    :back => tab.back()
  }

  if tab.address() != address { tab.forward() }
  wait(1s)
}

fn was_asked(tab: BrowserTab) -> Bool { not tab.browser_messages().is_empty() }

test "whatever is entered in a form is still on the screen afterward, unless she was asked first" {
  (form, exit) = (each(Form.all), each(Exit.all))
  play(() => {
    tab = open_fields(form)
    for (field, text) in entries(form) { tab.type(field, text) }
    leave_and_return(tab, exit)
    lost = entries(form).filter(((_, text)) => not tab.screen().contains(text))
    expect lost == [] or was_asked(tab)
  })
}

test "nobody is asked about a form that she hasn't touched" {
  (form, exit) = (each(Form.all), each(Exit.all))
  play(() => {
    tab = open_form(form)
    leave_and_return(tab, exit)
    expect not was_asked(tab)
  })
}
