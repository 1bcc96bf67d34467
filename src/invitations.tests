// An invitation lasts only as long as its sender could send it.
import server/scenarios { TestClient, anonymous, checkpoint, kill, start }
import ./account { mailed_code, signed_in }
import ./main { play }
import ./people { id_of, invited }
import ./reset
import ./roles { Role }

// Returns the code in the link.
fn invite(sender: TestClient, name: Str, role: Role) -> Text {
  since = checkpoint()
  sender.send(Server.people.invite(name, "{name}@example.com", role))
  mailed_code(name, since)
}

// Uses the link, and returns whether it worked.
fn accept(code: Str) -> Bool {
  status = anonymous().post_call(Server.reset.set_password(code, "a-password")).status()
  expect status is 200 | 400
  status == 200
}

fn names_listed(staff: TestClient) -> List<Text> {
  staff.send(Server.people.list()).map(person => copy person.name).sorted()
}

test "disabling someone ends their invitations for good, and those who have joined stay"
    with scenarios {
  play(() => {
    (admin, (eve, eve_id)) = (signed_in("admin"), invited("eve", :admin))
    kim = invite(eve, "kim", :admin)
    expect accept(invite(eve, "lee", :admin))
    kill()
    start([])
    admin.send(Server.people.set_disabled(eve_id, true))
    expect not accept(kim)
    expect names_listed(signed_in("lee")) == ["Admin", "eve", "lee"]

    admin.send(Server.people.set_disabled(eve_id, false))
    expect not accept(kim)
    expect accept(invite(admin, "kim", :admin))
  })
}

test "lowering a role ends the invitations that it couldn't send now" with scenarios {
  play(() => {
    (admin, (eve, eve_id), (sam, sam_id)) =
      (signed_in("admin"), invited("eve", :admin), invited("sam", :senior))
    codes = [
      invite(eve, "kim", :admin),
      invite(eve, "lee", :senior),
      invite(eve, "max", :adviser),
      invite(eve, "noor", :adviser),
    ]
    eve.send(Server.people.set_role(id_of(eve, "noor"), :senior))
    admin.send(Server.people.set_role(eve_id, :senior))
    expect codes.map(code => accept(code)) == [false, false, true, false]

    pat = invite(sam, "pat", :adviser)
    admin.send(Server.people.set_role(sam_id, :adviser))
    expect not accept(pat)
    expect names_listed(admin) == ["Admin", "eve", "max", "sam"]
  })
}

test "an invitation belongs to whoever sent it last" with scenarios {
  play(() => {
    (admin, (eve, eve_id), (sam, _)) =
      (signed_in("admin"), invited("eve", :admin), invited("sam", :senior))
    codes = [invite(eve, "kim", :admin), invite(admin, "kim", :admin), invite(sam, "pat", :adviser)]
    admin.send(Server.people.set_disabled(eve_id, true))
    expect codes.map(code => accept(code)) == [false, true, true]
  })
}
