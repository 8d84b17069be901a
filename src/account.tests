import test_tabs { css, open_tab, wait }
import server/scenarios { anonymous, checkpoint }
import ./main { play }
import ./people
import ./reset
import ./helpers/accounts { invited, sign_in_by_form, signed_in }

test "signing in takes the right password, which its owner can change" with scenarios, test_tabs {
  play(() => {
    (_, tab) = (invited("ann"), open_tab("/"))
    sign_in_by_form(tab, "ann", "a-wrong-one")
    expect tab.is_visible("Those details don't match an account.")
    sign_in_by_form(tab, "ann", "a-password")
    tab.visit("/account")
    tab.type("Current password", "a-password")
    tab.type("New password", "another-password")
    tab.click("Change password")
    expect tab.is_visible("Your password has been changed.")
  })
}

test "a newcomer is told to ask the officer, and can't join or get any mail"
    with scenarios, test_tabs {
  play(() => {
    (tab, since) = (open_tab("/"), checkpoint())
    expect tab.is_visible("New here? Ask the navigation officer to invite you.")
    expect tab.texts(css("button")) == ["Sign in"]

    for code in [none, some("k7qm-2x9d-ht4b")] {
      joining = Server.account.join("Cy", "cy@example.com", "a-password", code)
      expect anonymous().send(joining) fails e and e.message == "You need an invitation to join."
    }

    anonymous().send(Server.reset.send_link("cy@example.com"))
    wait(1m)
    expect since.outgoing_calls("MAIL cy@example.com").is_empty()
    expect signed_in("officer").send(Server.people.list()).size == 1
    expect anonymous().send(Server.account.sign_in("cy@example.com", "a-password")) fails _
  })
}

test "someone changes their own name, but not to a blank" with scenarios, test_tabs {
  play(() => {
    ann = invited("ann")
    tab = ann.open_tab("/account")
    tab.type("Your name", " ")
    tab.click("Change name")
    expect tab.is_visible("Enter a name of up to 100 characters.")
    tab.type("Your name", "Ann, MS Tern")
    tab.click("Change name")
    expect ann.send(Server.account.my_name()) == "Ann, MS Tern"
  })
}
