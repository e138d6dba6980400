import tasks
import test_tabs
import server/scenarios { checkpoint }
import ./helpers { accepts, id_of, invited, mailed_code, signed_in }
import ./main { play }

test "the buyer invites someone, promotes them, demotes them and disables them"
    with scenarios, test_tabs {
  play(() => {
    (office, since) = (signed_in("buyer").open_tab("/"), checkpoint())
    office.click("People")
    office.type("Their name", "ann")
    office.type("Their email", "ann@example.com")
    office.click("Invite")
    expect accepts(mailed_code("ann", since))

    office.click("Manage ann@example.com")
    office.click("Make buyer…")
    office.click("Make buyer")
    ann = signed_in("ann")
    expect ann.send(Server.people.list()).size == 2

    office.click("Manage ann@example.com")
    office.click("Make staff")
    expect ann.send(Server.people.list()) fails e and e.kind is :forbidden

    office.click("Manage ann@example.com")
    office.click("Disable")
    expect ann.send(Server.people.list()) fails e and e.kind is :signed_out
  })
}

test "staff can't invite anyone, give a role, or disable anyone" with scenarios {
  play(() => {
    (ann, _) = (invited("ann"), invited("bo"))
    inviting = Server.people.invite("cy", "cy@example.com", :staff)
    expect ann.send(inviting) fails e and e.kind is :forbidden
    for person in signed_in("buyer").send(Server.people.list()) {
      expect ann.send(Server.people.set_role(person.id, :buyer)) fails e and e.kind is :forbidden
      expect ann.send(Server.people.set_disabled(person.id, true)) fails e and e.kind is :forbidden
    }
  })
}

test "a buyer can disable another, even the first, but not themselves" with scenarios {
  play(() => {
    (ann, first) = (invited("ann", :buyer), signed_in("buyer"))
    ann_id = id_of(ann, "ann")
    _ = ann.send(Server.people.set_disabled(id_of(ann, "buyer"), true))
    expect first.send(Server.people.list()) fails e and e.kind is :signed_out
    expect ann.send(Server.people.set_disabled(ann_id, true)) fails e and e.kind is :forbidden
  })
}

test "of two buyers who demote or disable each other at once, one is left" with scenarios {
  play(() => {
    buyers = [invited("ann", :buyer), invited("bo", :buyer)]
    ids = ["ann", "bo"].map(name => id_of(buyers[0], name))
    is_disabling = each(false, true)
    simulate(only: [], () => {
      statuses = tasks.map_index(2, i => {
        (buyer, other_id) = (buyers[i], ids[1 - i])
        if is_disabling {
          buyer.post_call(Server.people.set_disabled(other_id, true)).status()
        } else {
          buyer.post_call(Server.people.set_role(other_id, :staff)).status()
        }
      })

      expect statuses.count(status => status == 200) == 1
      expect buyers.count(buyer => buyer.post_call(Server.people.list()).status() == 200) == 1
    })
  })
}
