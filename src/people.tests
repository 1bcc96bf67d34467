import test_tabs { css, open_tab }
import server/scenarios { checkpoint }
import ./main { play }
import ./people
import ./testing/accounts {
  accept, id_of, invite, invited, mailed_code, sign_in_by_form, signed_in,
}
import ./testing/office { Office }

test "an admin invites a senior adviser, demotes them, and disables them"
    with scenarios, test_tabs {
  play(() => {
    (office, since) = (signed_in("admin").open_tab("/account"), checkpoint())
    office.click("People")
    office.type("Their name", "ann")
    office.type("Their email", "ann@example.com")
    office.type("Their role", "Senior adviser")
    office.click("Invite")
    expect accept(mailed_code("ann", since))

    ann = signed_in("ann")
    expect ann.send(Server.people.list()).size == 2
    office.click("Change ann@example.com")
    office.click("Make phone adviser")
    expect ann.send(Server.people.list()) fails e and e.kind is :forbidden
    office.click("Change ann@example.com")
    office.click("Disable")
    expect ann.send(Server.people.list()) fails e and e.kind is :signed_out
  })
}

test "a senior can't give a role, or change their equals or an admin" with scenarios {
  play(() => {
    ((ann, _), _) = (invited("ann", :senior), invited("bo", :senior))
    inviting = Server.people.invite("cy", "cy@example.com", :senior)
    expect ann.send(inviting) fails e and e.kind is :forbidden
    for person in ann.send(Server.people.list()) {
      expect ann.send(Server.people.set_disabled(person.id, true)) fails e and e.kind is :forbidden
    }
  })
}

test "an admin can disable another, even the first, but not themselves" with scenarios {
  play(() => {
    ((ann, ann_id), first) = (invited("ann", :admin), signed_in("admin"))
    ann.send(Server.people.set_disabled(id_of(ann, "admin"), true))
    expect first.send(Server.people.list()) fails e and e.kind is :signed_out
    expect ann.send(Server.people.set_disabled(ann_id, true)) fails e and e.kind is :forbidden
  })
}

test "a senior withdraws an invitation, and disables and enables a phone adviser"
    with scenarios, test_tabs {
  set_time_limit(2m)
  play(() => {
    Office { sam, .. } = take Office()
    code = invite(sam, "kim", :adviser)
    (sams, visitors) = (sam.open_tab("/people"), open_tab("/reset#{code}", browser: "another"))
    sams.click("Change kim@example.com")
    sams.click("Withdraw the invitation")
    expect sams.texts(css("tbody td:first-child")) == ["Admin", "ann", "bo", "sam"]
    visitors.type("Password", "a-password")
    visitors.click("Set password")
    expect visitors.is_visible("This link has been used or has expired.")

    sams.click("Change ann@example.com")
    sams.click("Disable")
    visitors.visit("/")
    sign_in_by_form(visitors, "ann", "a-password")
    expect visitors.is_visible("That account has been disabled.")
    sams.click("Change ann@example.com")
    sams.click("Enable")
    sign_in_by_form(visitors, "ann", "a-password")
    expect visitors.is_visible("Sign out")
  })
}
