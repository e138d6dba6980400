import test_tabs { css }
import server/scenarios { anonymous }
import ./account { joined, signed_in }
import ./main { play }

with scenarios

test "staff see the buyer's samples, newest first" with test_tabs {
  play(() => {
    (buyer, tab) = (signed_in("buyer"), joined("ann").open_tab("/"))
    expect tab.is_visible("Nothing is on the counter")
    _ = buyer.send(Server.samples.add(Product { name: "Mug" }))
    _ = buyer.send(Server.samples.add(Product { name: "Tote" }))
    tab.reload()
    expect tab.texts(css(".sample-card h3")) == ["Tote", "Mug"]
  })
}

test "staff can't add a sample, and a stranger can't see any" {
  play(() => {
    adding = Server.samples.add(Product { name: "Mug" })
    expect joined("ann").send(adding) fails e and e.message == "That's only for the shop's buyer."
    expect anonymous().send(Server.samples.list()) fails e and e.kind is :signed_out
  })
}
