import test_tabs { css, open_tab }
import server/scenarios { TestClient, anonymous, checkpoint }
import ./account { mailed_code, signed_in }
import ./main { play }
import ./people
import ./reset
import ./roles { Role }

// Returns someone whom the owner has invited, and their account's id.
pub fn invited(name: Str, role: Role = :hand) -> (TestClient, Text) {
  (admin, since) = (signed_in("admin"), checkpoint())
  admin.send(Server.people.invite(name, "{name.lower_ascii()}@example.com", role))
  anonymous().send(Server.reset.set_password(mailed_code(name, since), "a-password"))
  (signed_in(name), id_of(admin, name))
}

fn id_of(staff: TestClient, name: Str) -> Text {
  everyone = staff.send(Server.people.list())
  copy (everyone.first_where(it => it.email == "{name.lower_ascii()}@example.com")
    else panic("not listed")).id
}

test "an owner invites a veterinarian, changes their job, and disables them"
    with scenarios, test_tabs {
  play(() => {
    (office, since) = (signed_in("admin").open_tab("/people"), checkpoint())
    office.type("Their name", "ann")
    office.type("Their email", "ann@example.com")
    office.type("Their job", "vet")
    office.click("Invite")
    anonymous().send(Server.reset.set_password(mailed_code("ann", since), "a-password"))

    ann = signed_in("ann")
    expect ann.send(Server.account.me()).jobs == [:treat, :follow_up]
    office.click("Change ann@example.com")
    office.click("Make ranch hand")
    expect ann.send(Server.account.me()).jobs == [:handle_cattle]
    office.click("Change ann@example.com")
    office.click("Disable")
    expect ann.send(Server.account.me()) fails e and e.kind is :signed_out
  })
}

test "someone whose invitation is withdrawn isn't listed, and has no way in"
    with scenarios, test_tabs {
  play(() => {
    (owner, since) = (signed_in("admin"), checkpoint())
    owner.send(Server.people.invite("Ann", "ann@example.com", :vet))
    (code, office) = (mailed_code("Ann", since), owner.open_tab("/people"))
    office.click("Change ann@example.com")
    office.click("Withdraw invitation")
    expect office.texts(css(".list small")) == ["Owner · admin@example.com"]

    tab = open_tab("/reset#{code}", browser: "Ann's")
    tab.type("Password", "a-password")
    tab.click("Set password")
    expect tab.is_visible("This link has been used or has expired.")
    tab.visit("/")
    expect tab.texts(css("main :is(a, button)")) == ["Sign in", "Forgot your password?"]
    expect tab.is_visible("New here? Ask the yard's owner for an invitation.")
  })
}

test "nobody but an owner can invite, give a role or disable" with scenarios {
  play(() => {
    ((ann, ann_id), (_, bo_id)) = (invited("ann", each(:hand, :vet, :shipper)), invited("bo"))
    inviting = Server.people.invite("cy", "cy@example.com", :hand)
    expect ann.send(inviting) fails e and e.kind is :forbidden
    expect ann.send(Server.people.set_role(ann_id, :owner)) fails e and e.kind is :forbidden
    expect ann.send(Server.people.set_disabled(bo_id, true)) fails e and e.kind is :forbidden
  })
}

test "an owner can disable another, even the first, but not themselves" with scenarios {
  play(() => {
    ((ann, ann_id), first) = (invited("ann", :owner), signed_in("admin"))
    ann.send(Server.people.set_disabled(id_of(ann, "admin"), true))
    expect first.send(Server.people.list()) fails e and e.kind is :signed_out
    expect ann.send(Server.people.set_disabled(ann_id, true)) fails e and e.kind is :forbidden
  })
}

test "an owner can set their own name, and nobody else can" with scenarios, test_tabs {
  play(() => {
    owner = signed_in("admin")
    tab = owner.open_tab("/account")
    tab.type("Your name, as the log shows it", "Olive")
    tab.click("Save name")
    expect owner.send(Server.account.me()).name == "Olive"
    expect invited("ann").0.send(Server.people.set_own_name(Edit.of("ann", "Olive"))) fails e
      and e.kind is :forbidden
  })
}
