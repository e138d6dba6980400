// Scenes of what becomes of the waiting invitations when someone's account is changed.
import test_tabs { css }
import server/scenarios { TestClient, anonymous, checkpoint, wait }
import ./account { mailed_code, signed_in }
import ./main { play }
import ./people { id_of, invited }
import ./reset
import ./roles { Role }

with scenarios, test_tabs

// Returns the code in the invitation's link.
fn invite(buyer: TestClient, name: Str, role: Role) -> Text {
  since = checkpoint()
  buyer.send(Server.people.invite(name, "{name}@example.com", role))
  mailed_code(name, since)
}

fn accepts(code: Str) -> Bool {
  anonymous().post_call(Server.reset.set_password(code, "a-password")).status() == 200
}

fn names(buyer: TestClient) -> List<Text> { buyer.send(Server.people.list()).map(it => it.name) }

test "removing a buyer withdraws every invitation to be one, and says whose" {
  play(() => {
    (first, (second, second_id)) = (signed_in("buyer"), invited("di", :buyer))
    (ann, bo) = (invite(second, "ann", :buyer), invite(second, "bo", :staff))
    cy = invite(second, "cy", :staff)
    second.send(Server.people.set_role(id_of(second, "cy"), :buyer))
    ed = invite(first, "ed", :buyer)

    tab = first.open_tab("/people")
    tab.click("Manage di@example.com")
    tab.click(each("Disable", "Make staff"))
    for code in [ann, cy, ed] { expect not accepts(code) }

    // The notice stays for as long as it takes to invite them again.
    wait(10m)
    expect tab.has_text(
      css(".toast"),
      "withdrawn: ann (ann@example.com), cy (cy@example.com), and ed (ed@example.com).",
    )
    expect tab.texts(css(".list small"))
      == ["buyer@example.com", "di@example.com", "bo@example.com"]

    _ = first.send(Server.people.set_disabled(second_id, false))
    _ = first.send(Server.people.set_role(second_id, :buyer))
    for code in [ann, cy, ed] { expect not accepts(code) }
    expect names(first) == ["Buyer", "di", "bo"]

    expect accepts(bo)
    expect accepts(invite(first, "ed", :buyer))
    expect signed_in("ed").send(Server.account.is_buyer())
  })
}

test "disabling staff, or changing a buyer who is only invited, withdraws nothing" {
  play(() => {
    (buyer, _) = (signed_in("buyer"), invited("ann"))
    (bo, _) = (invite(buyer, "bo", :buyer), invite(buyer, "cy", :buyer))
    tab = buyer.open_tab("/people")
    tab.click("Manage ann@example.com")
    tab.click("Disable")
    tab.click("Manage cy@example.com")
    tab.click(each("Make staff", "Disable"))

    expect tab.count(css(".toast")) == 0 and names(buyer) == ["Buyer", "ann", "bo", "cy"]
    expect accepts(bo) and signed_in("bo").send(Server.account.is_buyer())
  })
}
