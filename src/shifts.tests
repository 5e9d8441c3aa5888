import test_tabs { open_tab }
import server/scenarios { anonymous }
import ./account { join_by_form }
import ./main { play }

test "a newcomer to an empty server is told so, and can sign out" with scenarios, test_tabs {
  play(() => {
    tab = open_tab("/")
    join_by_form(tab, "ann")
    expect tab.is_visible("No shifts are open yet")
    tab.click("Account")
    tab.click("Sign out")
    expect tab.is_visible("Sign in")
    expect anonymous().send(Server.shifts.list()) fails e and e.kind is :signed_out
  })
}
