import test_tabs { open_tab }
import server/scenarios
import ./helpers/accounts { invited, signed_in }
import ./helpers/screens { sign_in_by_form }
import ./main { play }

test "signing in takes the right password, which its owner can change" with scenarios, test_tabs {
  play(() => {
    (_, tab) = (invited("ann"), open_tab("/"))
    sign_in_by_form(tab, "ann", "a-wrong-one")
    expect tab.is_visible("Those details don't match an account.")
    sign_in_by_form(tab, "ann", "a-password")
    tab.visit("/account")
    tab.type("Current password", "a-password")
    tab.type("New password", "another-password")
    tab.click("Change password")
    expect tab.is_visible("Your password has been changed.")
  })
}

test "the first director gives their own name" with scenarios, test_tabs {
  play(() => {
    director = signed_in("admin")
    tab = director.open_tab("/account")
    tab.type("Your name", "Dana")
    tab.click("Change name")
    expect director.send(Server.account.me()).name == "Dana"
  })
}

test "signing out clears every tab" with scenarios, test_tabs {
  play(() => {
    first = open_tab("/")
    sign_in_by_form(first, "admin", "a-password")
    second = open_tab("/")
    second.click("Your account")
    second.click("Sign out")
    expect first.is_visible("Sign in") and not first.is_visible("Your account")
  })
}
