import test_tabs { open_tab }
import server/scenarios
import ./helpers/accounts { invited, sign_in_by_form, signed_in }
import ./main { play }

test "signing in takes the right password, which its owner can change" with scenarios, test_tabs {
  play(() => {
    (_, tab) = (invited("ann"), open_tab("/"))
    sign_in_by_form(tab, "ann", "a-wrong-one")
    expect tab.is_visible("Those details don't match an account.")
    sign_in_by_form(tab, "ann", "a-password")
    tab.visit("/account")
    tab.type("Current password", "a-password")
    tab.type("New password", "another-password")
    tab.click("Change password")
    expect tab.is_visible("Your password has been changed.")
  })
}

test "a provider's new phone number reaches the directors" with scenarios, test_tabs {
  play(() => {
    tab = invited("ann", :provider).0.open_tab("/account")
    tab.type("Phone", "555 0142")
    tab.click("Save details")
    expect signed_in("admin").open_tab("/people").is_visible("555 0142")
  })
}
