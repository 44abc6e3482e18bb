import test_tabs { BrowserTab, css }
import server/scenarios { anonymous, checkpoint }
import ./main { play }
import ./reset
import ./testing/account_helpers { id_of, invited, mailed_code, signed_in }

fn invite_ann(office: BrowserTab, role: Role) {
  office.type("Their name", "Ann")
  office.type("Their email", "ann@example.com")
  office.type("Their role", role.name)
  office.click("Invite")
}

test "an admin invites someone as a coordinator, demotes them, and disables them"
    with scenarios, test_tabs {
  play(() => {
    (office, since) = (signed_in("admin").open_tab("/account"), checkpoint())
    office.click("People")
    invite_ann(office, :coordinator)
    anonymous().send(Server.reset.set_password(mailed_code("ann", since), "a-password"))

    ann = signed_in("ann")
    expect ann.send(Server.people.list()).size == 2
    office.click("Make ann@example.com member")
    expect ann.send(Server.people.list()) fails e and e.kind is :forbidden
    office.click("Disable ann@example.com")
    expect ann.send(Server.people.list()) fails e and e.kind is :signed_out
  })
}

test "an invitation that's deleted leaves the list, and its address can be invited again"
    with scenarios, test_tabs {
  play(() => {
    (office, people) = (signed_in("admin").open_tab("/people"), css("main li > div"))
    (admin, ann) = ("Admin (admin@example.com) admin", "Ann (ann@example.com) member, invited")
    invite_ann(office, :member)
    expect office.texts(people) == [admin, ann]
    office.click("Delete ann@example.com")
    expect office.texts(people) == [admin]
    invite_ann(office, :member)
    expect office.texts(people) == [admin, ann]
  })
}

test "a coordinator can't give a role, or change their equals or an admin" with scenarios {
  play(() => {
    ((ann, _), _) = (invited("ann", :coordinator), invited("bo", :coordinator))
    inviting = Server.people.invite("cy", "cy@example.com", :coordinator)
    expect ann.send(inviting) fails e and e.kind is :forbidden
    for person in ann.send(Server.people.list()) {
      expect ann.send(Server.people.set_disabled(person.id, true)) fails e and e.kind is :forbidden
    }
  })
}

test "an admin can disable another, even the first, but not themselves" with scenarios {
  play(() => {
    ((ann, ann_id), first) = (invited("ann", :admin), signed_in("admin"))
    ann.send(Server.people.set_disabled(id_of(ann, "admin"), true))
    expect first.send(Server.people.list()) fails e and e.kind is :signed_out
    expect ann.send(Server.people.set_disabled(ann_id, true)) fails e and e.kind is :forbidden
  })
}
