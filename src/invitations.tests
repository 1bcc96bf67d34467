// Rule 19. An invitation lasts only as long as its sender could send it.
import random
import tasks
import server/scenarios { TestClient, anonymous, checkpoint, kill, run_command, start }
import ./main { play }
import ./people
import ./reset
import ./roles { Role }
import ./testing/accounts { accept, id_of, invite, invited, mailed_code, signed_in }
import ./testing/drawing { one_of }

fn names_listed(staff: TestClient) -> List<Text> {
  staff.send(Server.people.list()).map(person => copy person.name).sorted()
}

test "disabling someone ends their invitations for good, and those who have joined stay"
    with scenarios {
  play(() => {
    (admin, (eve, eve_id)) = (signed_in("admin"), invited("eve", :admin))
    kim = invite(eve, "kim", :admin)
    expect accept(invite(eve, "lee", :admin))
    kill()
    start([])
    admin.send(Server.people.set_disabled(eve_id, true))
    expect not accept(kim)
    expect names_listed(signed_in("lee")) == ["Admin", "eve", "lee"]

    admin.send(Server.people.set_disabled(eve_id, false))
    expect not accept(kim)
    expect accept(invite(admin, "kim", :admin))
  })
}

test "lowering a role ends the invitations that it couldn't send now" with scenarios {
  play(() => {
    (admin, (eve, eve_id), (sam, sam_id)) =
      (signed_in("admin"), invited("eve", :admin), invited("sam", :senior))
    codes = [
      invite(eve, "kim", :admin),
      invite(eve, "lee", :senior),
      invite(eve, "max", :adviser),
      invite(eve, "noor", :adviser),
    ]
    eve.send(Server.people.set_role(id_of(eve, "noor"), :senior))
    admin.send(Server.people.set_role(eve_id, :senior))
    expect codes.map(code => accept(code)) == [false, false, true, false]

    pat = invite(sam, "pat", :adviser)
    admin.send(Server.people.set_role(sam_id, :adviser))
    expect not accept(pat)
    expect names_listed(admin) == ["Admin", "eve", "max", "sam"]
  })
}

test "an invitation belongs to whoever sent it last" with scenarios {
  play(() => {
    (admin, (eve, eve_id), (sam, _)) =
      (signed_in("admin"), invited("eve", :admin), invited("sam", :senior))
    codes = [invite(eve, "kim", :admin), invite(admin, "kim", :admin), invite(sam, "pat", :adviser)]
    admin.send(Server.people.set_disabled(eve_id, true))
    expect codes.map(code => accept(code)) == [false, true, true]
  })
}

test "a role that isn't lowered ends no invitation, even one that it couldn't send" with scenarios {
  play(() => {
    (admin, (sam, sam_id)) = (signed_in("admin"), invited("sam", :senior))
    pat = invite(sam, "pat", :adviser)
    admin.send(Server.people.set_role(id_of(admin, "pat"), :senior))
    admin.send(Server.people.set_role(sam_id, :senior))
    expect accept(pat)
  })
}

test "an invitation from an earlier release stays, unless it has been sent again" with scenarios {
  play(() => {
    (admin, (eve, eve_id)) = (signed_in("admin"), invited("eve", :admin))
    (kim, _) = (invite(eve, "kim", :admin), invite(eve, "lee", :admin))
    kill()
    expect run_command("", program: "forget_inviters").exit_code == 0
    start([])
    lee = invite(eve, "lee", :admin)
    admin.send(Server.people.set_disabled(eve_id, true))
    expect accept(kim) and not accept(lee)
  })
}

test "no invitation outlasts a disabling or a demotion that it races with" with scenarios {
  play(() => {
    (admin, (eve, eve_id)) = (signed_in("admin"), invited("eve", :admin))
    kim = invite(eve, "kim", :admin)
    removal =
      each(Server.people.set_disabled(eve_id, true), Server.people.set_role(eve_id, :senior))
    simulate(only: [], () => {
      statuses = tasks.map_index(3, i => match i {
        0 => eve.post_call(Server.people.invite("lee", "lee@example.com", :admin)).status()
        1 => anonymous().post_call(Server.reset.set_password(kim, "a-password")).status()
        else => admin.post_call(removal).status()
      })

      expect statuses[0] is 200 | 401 | 403 and statuses[1] is 200 | 400 and statuses[2] == 200
      expect names_listed(admin)
        == if statuses[1] == 200 { ["Admin", "eve", "kim"] } else { ["Admin", "eve"] }
    })
  })
}

// ## Any run of steps

// `sender` is none once they've joined. Disabling someone who's invited ends their own link.
data Account { role: Role, sender: Text?, is_disabled: Bool = false, has_link: Bool = false }

// What the accounts should be, by name.
data Roster { accounts: Map<Text, Account> }

type Step = invite(Role) | set_role(Role) | disable | enable | withdraw

fn Roster.allows(self, actor: Str, name: Str, step: Step) -> Bool {
  is_admin = @accounts[actor].role is :admin
  account = @accounts.get(name) else return step is :invite(role) and (is_admin or role is :adviser)
  name != actor and (is_admin or account.role is :adviser) and match step {
    :invite(role) =>
      (is_admin or role is :adviser) and account.sender is not none and not account.is_disabled
    :set_role(_) => is_admin
    :disable | :enable => true
    :withdraw => account.sender is not none
  }
}

fn Roster.apply(edit self, actor: Str, name: Str, step: Step) {
  match step {
    :invite(role) => @accounts[name] = Account { role, sender: Text(actor), has_link: true }
    :set_role(role) => {
      is_lowered = Int(role) < Int(@accounts[name].role)
      @accounts[name].role = role
      if is_lowered {
        @accounts.retain((_, it) => it.sender != name or (role is :senior and it.role is :adviser))
      }
    }
    :disable => {
      @accounts[name] = Account { ..@accounts[name], is_disabled: true, has_link: false }
      @accounts.retain((_, it) => it.sender != name)
    }
    :enable => @accounts[name].is_disabled = false
    :withdraw => _ = @accounts.swap_remove(name)
  }
}

fn Roster.names_where(self, is_wanted: fn(Account) -> Bool) -> List<Text> {
  @accounts.keys().filter(name => is_wanted(@accounts[name]))
}

// Returns whether the server accepted it.
fn send_step(actor: TestClient, name: Str, id: Str, step: Step) -> Bool {
  reply = match step {
    :invite(role) => actor.post_call(Server.people.invite(name, "{name}@example.com", role))
    :set_role(role) => actor.post_call(Server.people.set_role(id, role))
    :disable => actor.post_call(Server.people.set_disabled(id, true))
    :enable => actor.post_call(Server.people.set_disabled(id, false))
    :withdraw => actor.post_call(Server.people.withdraw(id))
  }

  expect reply.status() < 500
  reply.status() == 200
}

// The first admin is left alone, to read the list. Changes go mostly to those who have sent some.
fn Roster.draw(self, edit rng: random.Rng, new_name: Str) -> (Text, Step) {
  (others, senders) =
    (@accounts.keys().filter(it => it != "admin"), @accounts.values().filter_map(it => it.sender))
  role = one_of(edit rng, Role.all)
  if others.is_empty() or rng.below(3) == 0 { return (new_name, :invite(role)) }
  steps: [Step] = [:invite(role), :set_role(role), :set_role(:senior), :disable, :enable, :withdraw]
  (one_of(edit rng, others + senders.filter(it => it != "admin")), one_of(edit rng, steps))
}

test "whatever staff do to accounts, just the links that should work do" (seed: u32)
    with scenarios {
  set_time_limit(5m)
  play(() => {
    var rng = random.new(seed), codes = Map<Text, Text>(), roster = Roster { accounts: Map() }
    admin = signed_in("admin")
    roster.accounts["admin"] = Account { role: :admin, sender: none }
    for (name, role) in [("eve", Role.admin), ("ida", Role.admin), ("sam", Role.senior)] {
      _ = invited(name, role)
      roster.accounts[name] = Account { role, sender: none }
    }

    for turn in 0..60 {
      if not codes.is_empty() and rng.below(6) == 0 {
        name = one_of(edit rng, codes.keys())
        should_work = roster.accounts.get(name)?.has_link == true
        expect (name, accept(codes[name])) == (name, should_work)
        if should_work {
          roster.accounts[name] = Account { role: roster.accounts[name].role, sender: none }
        }
      }

      staff = roster.names_where(
        it => it.sender is none and not it.is_disabled and it.role is not :adviser
      )
      (actor, (name, step)) = (one_of(edit rng, staff), roster.draw(edit rng, "guest{turn}"))
      (id, since) = (if roster.accounts.has(name) { id_of(admin, name) } else { "" }, checkpoint())
      is_accepted =
        send_step(if actor == "admin" { admin } else { signed_in(actor) }, name, id, step)
      expect (actor, name, step, is_accepted)
        == (actor, name, step, roster.allows(actor, name, step))
      if not is_accepted { continue }
      roster.apply(actor, name, step)
      if step is :invite(_) { codes[name] = mailed_code(name, since) }
      listed = admin.send(Server.people.list()).map(it => it.name.lower_ascii()).sorted()
      expect (name, step, listed) == (name, step, roster.accounts.keys().sorted())
    }

    for name, code in codes {
      expect (name, accept(code)) == (name, roster.accounts.get(name)?.has_link == true)
    }
  })
}
