import test_tabs { css }
import server/scenarios { TestClient, anonymous }
import ./account { joined, signed_in }
import ./main { play }
import ./people { invited }

with scenarios

pub const usual_costs = Costs { setup: 1_000, unit: 4, audience: 1_000 }

pub fn details_for(name: Str, costs: Costs = usual_costs) -> Details {
  Details { product: Product { name }, costs }
}

// Puts a sample on the counter, and returns its id.
pub fn add_sample(buyer: TestClient, name: Str, costs: Costs = usual_costs) -> Text {
  buyer.send(Server.samples.add(details_for(name, costs)))
}

test "staff see the buyer's samples, newest first" with test_tabs {
  play(() => {
    (buyer, tab) = (signed_in("buyer"), joined("ann").open_tab("/"))
    expect tab.is_visible("Nothing is on the counter")
    _ = add_sample(buyer, "Mug")
    _ = add_sample(buyer, "Tote")
    tab.reload()
    expect tab.texts(css(".sample-card h3")) == ["Tote", "Mug"]
  })
}

test "staff can't add a sample, edit one or read its costs, and a stranger can't see any" {
  play(() => {
    (ann, mug) = (joined("ann"), add_sample(signed_in("buyer"), "Mug"))
    renaming = Edit.of(details_for("Mug"), details_for("Cup"))
    expect ann.send(Server.samples.add(details_for("Cup"))) fails e and e.kind is :forbidden
    expect ann.send(Server.samples.update(mug, renaming)) fails e and e.kind is :forbidden
    expect ann.send(Server.samples.details(mug)) fails e
      and e.message == "That's only for the shop's buyer."
    expect anonymous().send(Server.samples.list()) fails e and e.kind is :signed_out
  })
}

test "an edit from an outdated screen doesn't undo another buyer's" {
  play(() => {
    (buyer, (deputy, _)) = (signed_in("buyer"), invited("di", :buyer))
    mug = add_sample(buyer, "Mug")
    dearer = details_for("Mug", Costs { ..usual_costs, unit: 5 })
    _ = deputy.send(Server.samples.update(mug, Edit.of(details_for("Mug"), dearer)))
    renaming = Edit.of(details_for("Mug"), details_for("Cup"))
    expect buyer.send(Server.samples.update(mug, renaming)) fails e
      and e.code == "changed_elsewhere"
    expect buyer.send(Server.samples.details(mug)) == dearer
  })
}
