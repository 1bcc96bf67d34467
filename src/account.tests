import test_tabs { css, open_tab }
import server/scenarios { anonymous }
import ./main { play }
import ./testing/accounts { invited, sign_in_by_form }

test "signing in takes the right password, which its owner can change" with scenarios, test_tabs {
  play(() => {
    (_, tab) = (invited("ann"), open_tab("/"))
    expect tab.is_visible("Did the Advice Work")
    sign_in_by_form(tab, "ann", "a-wrong-one")
    expect tab.is_visible("Those details don't match an account.")
    sign_in_by_form(tab, "ann", "a-password")
    tab.visit("/account")
    tab.type("Current password", "a-password")
    tab.type("New password", "another-password")
    tab.click("Change password")
    expect tab.is_visible("Your password has been changed.")
  })
}

test "a request to join is refused, with a code or without, and adds nobody" with scenarios {
  play(() => {
    code = each<Text?>(none, "", "123456")
    reply = anonymous().post_call(Server.account.join("bo", "bo@example.com", "a-password", code))
    expect reply.status() == 403 and reply.contains("You need an invitation to join.")
    expect anonymous().send(Server.account.sign_in("bo@example.com", "a-password")) fails _
  })
}

test "a visitor gets the sign-in form, and no way to create an account" with scenarios, test_tabs {
  play(() => {
    tab = open_tab("/results")
    expect tab.is_visible("New to the line? Ask a senior adviser to invite you.")
    expect tab.texts(css("button, a")) == ["Sign in", "Forgot your password?"]
  })
}
