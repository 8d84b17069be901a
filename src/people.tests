import test_tabs { BrowserTab, css, open_tab }
import server/scenarios { anonymous, checkpoint }
import ./main { play }
import ./people
import ./reset
import ./helpers/accounts { id_of, invited, mailed_code, sign_in_by_form, signed_in }
import ./helpers/rivers { bare_river }
import ./helpers/screens { level_field, verdict }

test "an officer invites another, demotes them, appoints them again and disables them"
    with scenarios, test_tabs {
  play(() => {
    (office, since) = (signed_in("officer").open_tab("/account"), checkpoint())
    office.click("People")
    office.type("Their name", "ann")
    office.type("Their email", "ann@example.com")
    office.type("Their role", "officer")
    office.click("Invite")
    anonymous().send(Server.reset.set_password(mailed_code("ann", since), "a-password"))

    ann = signed_in("ann")
    expect ann.send(Server.people.list()).size == 2
    scenarios.wait(5s)
    office.click("Make ann@example.com skipper")
    expect ann.send(Server.people.list()) fails e and e.kind is :forbidden
    office.click("Make ann@example.com officer")
    office.click("Appoint")
    expect ann.send(Server.account.is_officer())
    office.click("Disable ann@example.com")
    expect ann.send(Server.people.list()) fails e and e.kind is :signed_out
  })
}

// Returns the link that's mailed to him.
fn invite_cy(office: BrowserTab) -> Text {
  since = checkpoint()
  office.type("Their name", "Cy")
  office.type("Their email", "cy@example.com")
  office.click("Invite")
  "/reset#{mailed_code("cy", since)}"
}

fn choose_password(tab: BrowserTab) {
  tab.type("Password", "a-password")
  tab.click("Set password")
}

test "an invited skipper chooses a password by the mailed link, signs in and reports a depth"
    with scenarios, test_tabs {
  play(() => {
    river = bare_river()
    tab = open_tab(invite_cy(river.officer.open_tab("/people")), browser: "Cy's phone")
    choose_password(tab)
    tab.click("Sign in with it")
    sign_in_by_form(tab, "cy", "a-password")
    expect not tab.is_visible("People")
    tab.visit("/report?spot={river.bar}")
    tab.type("Depth (m)", "2.40")
    tab.type(level_field(), "1.20")
    tab.click("Send report")
    expect verdict(tab) == ["2.40 m", "The shallowest report is from Cy, on Mar 1."]
  })
}

test "deleting an invitation ends its link, and the same address can be invited again"
    with scenarios, test_tabs {
  set_time_limit(2m)
  play(() => {
    office = signed_in("officer").open_tab("/people")
    first_link = invite_cy(office)
    office.click("Delete cy@example.com")
    expect office.texts(css(".list small")) == ["officer@example.com"]

    tab = open_tab(first_link, browser: "Cy's phone")
    choose_password(tab)
    expect tab.screen().contains("This link has been used or has expired.")
    joining = Server.account.join("Cy", "cy@example.com", "a-password", none)
    expect anonymous().post_call(joining).status() == 403

    tab.visit(invite_cy(office))
    choose_password(tab)
    tab.click("Sign in with it")
    sign_in_by_form(tab, "cy", "a-password")
    tab.visit("/account")
    expect tab.is_visible("You're a skipper.")
  })
}

test "a skipper can't invite anyone, give a role or disable an account" with scenarios {
  play(() => {
    (officer, ann, _) = (signed_in("officer"), invited("ann"), invited("bo"))
    (ann_id, bo_id) = (id_of(officer, "ann"), id_of(officer, "bo"))
    inviting = Server.people.invite("cy", "cy@example.com", :officer)
    expect ann.send(inviting) fails e and e.kind is :forbidden
    expect ann.send(Server.people.set_role(ann_id, :officer)) fails e and e.kind is :forbidden
    expect ann.send(Server.people.set_disabled(bo_id, true)) fails e and e.kind is :forbidden
  })
}

test "an officer can disable another, even the first, but not themselves" with scenarios {
  play(() => {
    (ann, first) = (invited("ann", :officer), signed_in("officer"))
    ann_id = id_of(first, "ann")
    ann.send(Server.people.set_disabled(id_of(ann, "officer"), true))
    expect first.send(Server.people.list()) fails e and e.kind is :signed_out
    expect ann.send(Server.people.set_disabled(ann_id, true)) fails e and e.kind is :forbidden
  })
}
