// What becomes of an invitation when its sender is disabled or demoted.
import random
import tasks
import test_tabs
import server/scenarios { TestClient, anonymous, kill, start }
import ./account
import ./main { play }
import ./people
import ./reset
import ./roles { Role }
import ./support/accounts { accepts, id_of, invite, invited, signed_in }
import ./support/team { let_days_pass }

with scenarios, test_tabs

fn is_listed(admin: TestClient, name: Str) -> Bool {
  admin.send(Server.people.list()).any(it => it.email == "{name}@example.com")
}

test "a disabled admin can't get back in by an invitation that she sent herself" {
  play(() => {
    (admin, (ann, _)) = (signed_in("admin"), invited("ann", :admin))
    expect accepts(invite(ann, "bo", :technician))
    link = invite(ann, "ann2", :admin)
    office = admin.open_tab("/people")
    expect office.screen().contains("ann2@example.com")
    office.click("Disable ann@example.com")
    if each(false, true) { office.click("Enable ann@example.com") }
    expect not accepts(link) and not office.screen().contains("ann2@example.com")
    expect signed_in("bo").send(Server.account.me()).name == "bo"
    afresh = invite(admin, "ann2", :admin)
    expect not accepts(link) and accepts(afresh)
  })
}

test "a demotion withdraws the invitations that can no longer be sent, and for good" {
  play(() => {
    (admin, (ann, ann_id)) = (signed_in("admin"), invited("ann", :admin))
    (bo, cy) = (invite(ann, "bo", :technician), invite(ann, "cy", :scientist))
    role: Role = each(:scientist, :technician)
    admin.send(Server.people.set_role(ann_id, role))
    if each(false, true) { admin.send(Server.people.set_role(ann_id, :admin)) }
    expect not accepts(cy) and not is_listed(admin, "cy")
    expect accepts(bo) == (role is :scientist)
  })
}

test "a demotion goes by the invited person's role by then, and disabling withdraws even an old link" {
  play(() => {
    (admin, (ann, ann_id)) = (signed_in("admin"), invited("ann", :admin))
    (_, cy) = (invite(ann, "bo", :technician), invite(ann, "cy", :technician))
    ann.send(Server.people.set_role(id_of(ann, "cy"), :admin))
    admin.send(Server.people.set_role(ann_id, :scientist))
    expect is_listed(admin, "bo") and not is_listed(admin, "cy") and not accepts(cy)
    let_days_pass(100)
    later = signed_in("admin")
    expect is_listed(later, "bo")
    later.send(Server.people.set_disabled(ann_id, true))
    expect not is_listed(later, "bo")
  })
}

test "an invitation belongs to whoever sent it last" {
  play(() => {
    (admin, (sif, sif_id)) = (signed_in("admin"), invited("sif", :scientist))
    _ = (invite(sif, "di", :technician), invite(admin, "ed", :technician))
    (di, ed) = (invite(admin, "di", :technician), invite(sif, "ed", :technician))
    admin.send(Server.people.set_disabled(sif_id, true))
    expect accepts(di) and not accepts(ed)
  })
}

test "an invitation that's itself disabled doesn't outlast its sender" {
  play(() => {
    (admin, (ann, ann_id)) = (signed_in("admin"), invited("ann", :admin))
    _ = invite(ann, "ann2", :admin)
    admin.send(Server.people.set_disabled(id_of(admin, "ann2"), true))
    admin.send(Server.people.set_disabled(ann_id, true))
    expect not is_listed(admin, "ann2")
  })
}

test "someone who is disabled as she invites, and as her guest accepts, leaves no link behind" {
  play(() => {
    (admin, (ann, ann_id)) = (signed_in("admin"), invited("ann", :admin))
    link = invite(ann, "bo", :admin)
    replies = simulate(only: [], () => tasks.map_index(3, i => match i {
      0 => admin.post_call(Server.people.set_disabled(ann_id, true))
      1 => anonymous().post_call(Server.reset.set_password(link, "a-password"))
      else => ann.post_call(Server.people.invite("ann2", "ann2@example.com", :admin))
    }))

    expect replies[0].status() < 300 and not is_listed(admin, "ann2") and not accepts(link)
    expect is_listed(admin, "bo") == (replies[1].status() < 300)
  })
}

// A plain model. `pending` has the invitations that should still work, by who was invited.
data Sender { id: Text, role: Role, is_disabled: Bool = false }
data Pending { sender: Text, role: Role, link: Text }

data Model {
  senders: Map<Text, Sender>,
  pending: Map<Text, Pending> = Map(),
  joined: List<Text> = [],
  links: List<Text> = [],
}

fn Sender.could_send(self, role: Role) -> Bool {
  not @is_disabled and (@role is :admin or (@role is :scientist and role is :technician))
}

fn send_one(edit model: Model, sender: Str, name: Str, role: Role) {
  if not model.senders[sender].could_send(role) or model.joined.has(name) { return }
  if model.pending.get(name) is some(it) and not model.senders[sender].could_send(it.role) {
    return
  }

  link = invite(signed_in(sender), name, role)
  model.pending[name] = Pending { sender, role, link }
  model.links.push(link)
}

fn give_role(admin: TestClient, edit model: Model, sender: Str, role: Role) {
  is_demoted = role.rank() < model.senders[sender].role.rank()
  admin.send(Server.people.set_role(model.senders[sender].id, role))
  model.senders[sender].role = role
  if is_demoted {
    now = copy model.senders[sender]
    model.pending.retain((_, it) => it.sender != sender or now.could_send(it.role))
  }
}

fn switch_off_or_on(admin: TestClient, edit model: Model, sender: Str) {
  is_disabled = not model.senders[sender].is_disabled
  admin.send(Server.people.set_disabled(model.senders[sender].id, is_disabled))
  model.senders[sender].is_disabled = is_disabled
  if is_disabled { model.pending.retain((_, it) => it.sender != sender) }
}

test "a link works just while whoever sent it last has kept the right to" (seed: Int) {
  set_time_limit(2m)
  play(() => {
    admin = signed_in("admin")
    var rng = random.new(seed)
    var model = Model {
      senders: Map.of(
        ["ann", "sif"],
        it => (Text(it), Sender { id: invited(it, :admin).1, role: :admin }),
      ),
    }

    for _ in 0..20 {
      (sender, name) = (model.senders.keys()[rng.below(2)], "guest{rng.below(4)}")
      role = Role.all[rng.below(3)]
      match rng.below(12) {
        0..=5 => send_one(edit model, sender, name, role)
        6 | 7 => give_role(admin, edit model, sender, role)
        8 => switch_off_or_on(admin, edit model, sender)
        9 => if edit model.pending.get(name) is some(invitation) {
          admin.send(Server.people.set_role(id_of(admin, name), role))
          invitation.role = role
        }
        10 => if model.pending.swap_remove(name) is some(invitation) {
          expect accepts(invitation.link)
          model.joined.push(name)
        }
        else => {
          kill()
          start([])
        }
      }

      guests = admin.send(Server.people.list()).filter(it => it.name.starts_with("guest"))
      expect guests.map(it => it.name).sorted() == (model.pending.keys() + model.joined).sorted()
    }

    for link in model.links {
      expect accepts(link) == model.pending.any((_, it) => it.link == link)
    }
  })
}
