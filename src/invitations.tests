// What becomes of an invitation when its sender is disabled or demoted.
import calls
import test_tabs
import server/scenarios { TestClient, anonymous, checkpoint }
import ./account { mailed_code, signed_in }
import ./main { play }
import ./people { id_of, invited }
import ./reset
import ./roles { Role }

with scenarios, test_tabs

// Returns the code in the link that's mailed.
fn invite(sender: TestClient, name: Str, role: Role) -> Text {
  since = checkpoint()
  sender.send(Server.people.invite(name, "{name}@example.com", role))
  mailed_code(name, since)
}

// Uses a link, and returns whether it worked.
fn accepts(code: Str) -> Bool {
  anonymous().send(Server.reset.set_password(code, "a-password")) catch e {
    expect e.kind is :forbidden
    return false
  }

  true
}

fn is_listed(admin: TestClient, name: Str) -> Bool {
  admin.send(Server.people.list()).any(it => it.email == "{name}@example.com")
}

test "a disabled admin can't get back in by an invitation that she sent herself" {
  play(() => {
    (admin, (ann, _)) = (signed_in("admin"), invited("ann", :admin))
    expect accepts(invite(ann, "bo", :technician))
    link = invite(ann, "ann2", :admin)
    office = admin.open_tab("/people")
    expect office.screen().contains("ann2@example.com")
    office.click("Disable ann@example.com")
    if each(false, true) { office.click("Enable ann@example.com") }
    expect not accepts(link) and not office.screen().contains("ann2@example.com")
    expect signed_in("bo").send(Server.account.me()).name == "bo"
    afresh = invite(admin, "ann2", :admin)
    expect not accepts(link) and accepts(afresh)
  })
}

test "a demotion withdraws the invitations that can no longer be sent, and for good" {
  play(() => {
    (admin, (ann, ann_id)) = (signed_in("admin"), invited("ann", :admin))
    (bo, cy) = (invite(ann, "bo", :technician), invite(ann, "cy", :scientist))
    role: Role = each(:scientist, :technician)
    admin.send(Server.people.set_role(ann_id, role))
    if each(false, true) { admin.send(Server.people.set_role(ann_id, :admin)) }
    expect not accepts(cy) and not is_listed(admin, "cy")
    expect accepts(bo) == (role is :scientist)
  })
}

test "an invitation belongs to whoever sent it last" {
  play(() => {
    (admin, (sif, sif_id)) = (signed_in("admin"), invited("sif", :scientist))
    _ = (invite(sif, "di", :technician), invite(admin, "ed", :technician))
    (di, ed) = (invite(admin, "di", :technician), invite(sif, "ed", :technician))
    admin.send(Server.people.set_disabled(sif_id, true))
    expect accepts(di) and not accepts(ed)
  })
}
