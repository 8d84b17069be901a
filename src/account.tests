import test_tabs { css, open_tab, wait }
import server/scenarios { Reply, anonymous, checkpoint }
import ./main { play }
import ./people
import ./reset
import ./helpers/accounts { invited, mailed_code, sign_in_by_form, signed_in }

fn post_join(name: Str, code: Text?) -> Reply {
  anonymous().post_call(Server.account.join(name, "{name}@example.com", "a-password", code))
}

test "signing in takes the right password, which its owner can change" with scenarios, test_tabs {
  play(() => {
    (_, tab) = (invited("ann"), open_tab("/"))
    sign_in_by_form(tab, "ann", "a-wrong-one")
    expect tab.is_visible("Those details don't match an account.")
    sign_in_by_form(tab, "ann", "a-password")
    tab.visit("/account")
    tab.type("Current password", "a-password")
    tab.type("New password", "another-password")
    tab.click("Change password")
    expect tab.is_visible("Your password has been changed.")
  })
}

test "nobody joins without the code that was mailed to their address" with scenarios {
  play(() => {
    since = checkpoint()
    _ = post_join("ann", none)
    code = if anyone_may_join { mailed_code("ann", since) } else { "" }
    refusal = if anyone_may_join { "That code is wrong" } else { "You need an invitation" }
    expect post_join("bo", code).contains(refusal)
    expect anonymous().send(Server.account.sign_in("bo@example.com", "a-password")) fails _
  })
}

test "a newcomer is told to ask the officer, and can't join or get any mail"
    with scenarios, test_tabs {
  play(() => {
    (tab, since) = (open_tab("/"), checkpoint())
    expect tab.is_visible("New here? Ask the navigation officer to invite you.")
    expect tab.texts(css("button")) == ["Sign in"]

    for code in [none, some("k7qm-2x9d-ht4b")] {
      joining = Server.account.join("Cy", "cy@example.com", "a-password", code)
      expect anonymous().send(joining) fails e and e.message == "You need an invitation to join."
    }

    anonymous().send(Server.reset.send_link("cy@example.com"))
    wait(1m)
    expect since.outgoing_calls("MAIL cy@example.com").is_empty()
    expect signed_in("officer").send(Server.people.list()).size == 1
  })
}

test "someone changes their own name, but not to a blank" with scenarios, test_tabs {
  play(() => {
    ann = invited("ann")
    tab = ann.open_tab("/account")
    tab.type("Your name", " ")
    tab.click("Change name")
    expect tab.is_visible("Enter a name of up to 100 characters.")
    tab.type("Your name", "Ann, MS Tern")
    tab.click("Change name")
    expect ann.send(Server.account.my_name()) == "Ann, MS Tern"
  })
}
