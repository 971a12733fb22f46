import test_tabs { css }
import server/scenarios { anonymous, becomes_true, checkpoint }
import ./main { play }
import ./people
import ./reset
import ./scenes/helpers/accounts { id_of, invited, joined, mailed_code, signed_in }

test "a coordinator invites another, demotes them, and disables them" with scenarios, test_tabs {
  play(() => {
    (office, since) = (signed_in("admin").open_tab("/manage/people"), checkpoint())
    office.click("Invite someone")
    office.type("Their name", "ann")
    office.type("Their email", "ann@example.com")
    office.type("Their role", "coordinator")
    office.click("Invite")
    anonymous().send(Server.reset.set_password(mailed_code("ann", since), "a-password"))

    ann = signed_in("ann")
    expect ann.send(Server.people.list()).size == 2
    office.click("Change ann@example.com")
    office.click("Make gardener")
    expect ann.send(Server.people.list()) fails e and e.kind is :forbidden
    office.click("Change ann@example.com")
    office.click("Disable account")
    expect ann.send(Server.people.list()) fails e and e.kind is :signed_out
  })
}

test "a newcomer sees the garden once they're let in" with scenarios, test_tabs {
  play(() => {
    newcomer = joined("ann").open_tab("/")
    expect newcomer.is_visible("You've joined. The garden opens once the coordinator lets you in.")
    office = signed_in("admin").open_tab("/manage/people")
    expect office.texts(css(".sections .badge")) == ["1"]
    office.click("Let ann@example.com in")
    expect office.count(css("nav .badge")) == 0
    expect becomes_true(15s, () => newcomer.has_text(css("h1"), "Our garden"))
  })
}

test "a gardener can't invite anyone, give a role or disable an account" with scenarios {
  play(() => {
    ((ann, ann_id), (_, bo_id)) = (invited("ann"), invited("bo"))
    inviting = Server.people.invite("cy", "cy@example.com", :gardener)
    expect ann.send(inviting) fails e and e.kind is :forbidden
    expect ann.send(Server.people.set_role(ann_id, :coordinator)) fails e and e.kind is :forbidden
    expect ann.send(Server.people.set_disabled(bo_id, true)) fails e and e.kind is :forbidden
  })
}

test "a coordinator can disable another, even the first, but not themselves" with scenarios {
  play(() => {
    ((ann, ann_id), first) = (invited("ann", :coordinator), signed_in("admin"))
    ann.send(Server.people.set_disabled(id_of(ann, "admin"), true))
    expect first.send(Server.people.list()) fails e and e.kind is :signed_out
    expect ann.send(Server.people.set_disabled(ann_id, true)) fails e and e.kind is :forbidden
  })
}
