import test_tabs
import server/scenarios { anonymous, checkpoint }
import ./main { play }
import ./reset
import ./roster
import ./scenes { id_of, invited, mailed_code, signed_in }

test "a chair invites someone as chair, demotes them, and disables them" with scenarios, test_tabs {
  play(() => {
    (office, since) = (signed_in("chair").open_tab("/account"), checkpoint())
    office.click("Accounts")
    office.type("Their name", "ann")
    office.type("Their email", "ann@example.com")
    office.type("Their role", "chair")
    office.click("Invite")
    anonymous().send(Server.reset.set_password(mailed_code("ann", since), "a-password"))

    ann = signed_in("ann")
    expect ann.send(Server.people.list()).size == 2
    office.click("Change ann@example.com")
    office.click("Remove as chair")
    expect ann.send(Server.people.list()) fails e and e.kind is :forbidden
    office.click("Change ann@example.com")
    office.click("Disable and retire")
    expect ann.send(Server.people.list()) fails e and e.kind is :signed_out
  })
}

test "a member can't invite anyone, give a role, or disable an account" with scenarios {
  play(() => {
    ((ann, ann_id), (_, bo_id)) = (invited("ann"), invited("bo"))
    inviting = Server.people.invite("cy", "cy@example.com", :member)
    expect ann.send(inviting) fails e and e.kind is :forbidden
    expect ann.send(Server.people.set_role(ann_id, :chair)) fails e and e.kind is :forbidden
    expect ann.send(Server.people.set_disabled(bo_id, true)) fails e and e.kind is :forbidden
  })
}

test "a chair can disable another, even the first, but not themselves" with scenarios {
  play(() => {
    ((ann, ann_id), first) = (invited("ann", :chair), signed_in("chair"))
    ann.send(Server.people.set_disabled(id_of(ann, "chair"), true))
    expect first.send(Server.people.list()) fails e and e.kind is :signed_out
    expect ann.send(Server.people.set_disabled(ann_id, true)) fails e and e.kind is :forbidden
  })
}

test "an invitation can be deleted, unless the invitee may already be on a roll" with scenarios {
  play(() => {
    chair = signed_in("chair")
    for name in ["ann", "bo"] {
      chair.send(Server.people.invite(name, "{name}@example.com", :member))
    }

    chair.send(Server.roster.admit(id_of(chair, "bo"), :independent))
    chair.send(Server.people.withdraw(id_of(chair, "ann")))
    expect chair.send(Server.people.withdraw(id_of(chair, "bo"))) fails e
      and e.message.contains("disable their account")
    expect chair.send(Server.people.list()).map(it => it.name) == ["Chair", "bo"]
  })
}
