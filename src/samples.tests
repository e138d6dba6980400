import test_tabs { css }
import server/scenarios { anonymous }
import ./answers
import ./helpers {
  add_sample, asked_about, details_for, invited, report_all, signed_in, usual_costs,
}
import ./main { play }

with scenarios

test "staff can't add a sample, edit one or read its costs, and a stranger can't see any" {
  play(() => {
    (ann, mug) = (invited("ann"), add_sample(signed_in("buyer"), "Mug"))
    renaming = Edit.of(details_for("Mug"), details_for("Cup"))
    expect ann.send(Server.samples.add(details_for("Cup"))) fails e and e.kind is :forbidden
    expect ann.send(Server.samples.update(mug, renaming)) fails e and e.kind is :forbidden
    expect ann.send(Server.samples.details(mug)) fails e
      and e.message == "That's only for the shop's buyer."
    expect anonymous().send(Server.samples.list()) fails e and e.kind is :signed_out
  })
}

test "an edit from an outdated screen doesn't undo another buyer's" {
  play(() => {
    (buyer, deputy) = (signed_in("buyer"), invited("di", :buyer))
    mug = add_sample(buyer, "Mug")
    dearer = details_for("Mug", Costs { ..usual_costs, unit: 5 })
    _ = deputy.send(Server.samples.update(mug, Edit.of(details_for("Mug"), dearer)))
    renaming = Edit.of(details_for("Mug"), details_for("Cup"))
    expect buyer.send(Server.samples.update(mug, renaming)) fails e
      and e.code == "changed_elsewhere"
    expect buyer.send(Server.samples.details(mug)) == dearer
  })
}

test "the buyer adds a sample, is told of a mistake, and then edits it" with test_tabs {
  play(() => {
    buyer = signed_in("buyer")
    tab = buyer.open_tab("/")
    tab.click("Add a sample")
    tab.type("Name", "Mug")
    tab.type("Setup cost", "450")
    tab.type("Unit cost", "3.25")
    tab.type("Expected audience", "0")
    tab.click("Put on the counter")
    expect tab.is_visible("Enter a number from 1 to 100,000,000.")
    tab.type("Expected audience", "2000")
    tab.click("Put on the counter")

    tab.click("Manage")
    tab.click("Edit details and costs")
    tab.type("Name", "Cup")
    tab.type("Setup cost", "500")
    tab.click("Save")
    expect tab.texts(css("h1")) == ["Cup"]
    saved = buyer.send(Server.samples.details(buyer.send(Server.samples.list())[0].id))
    expect saved == details_for("Cup", Costs { setup: 500, unit: 3.25, audience: 2_000 })
  })
}

test "staff aren't offered the buyer's buttons, and can't make their calls" with test_tabs {
  play(() => {
    (ann, mug) = (invited("ann"), add_sample(signed_in("buyer"), "Mug"))
    tab = ann.open_tab("/")
    expect not tab.is_visible("Add a sample") and not tab.is_visible("People")
    tab.click("Mug")
    expect not tab.is_visible("Manage")

    seen = Seen.of(ann.send(Server.samples.one(mug)))
    expect ann.send(Server.samples.delete(seen)) fails e and e.kind is :forbidden
    expect ann.send(Server.samples.set_on_counter(mug, false)) fails e and e.kind is :forbidden
  })
}

test "off the counter, staff can't add or remove answers until it's put back" with test_tabs {
  play(() => {
    (buyer, ann) = (signed_in("buyer"), invited("ann"))
    mug = add_sample(buyer, "Mug")
    reporting = Server.answers.report(mug, :up_to(9))
    removing = Server.answers.remove(mug, ann.send(reporting))
    tab = buyer.open_tab("/samples/{mug}")
    tab.click("Manage")
    tab.click("Take off the counter")
    expect ann.send(reporting) fails e and e.message.contains("taken off the counter")
    expect ann.send(removing) fails e and e.message.contains("off the counter")
    expect ann.open_tab("/").texts(css("section h2, section h3")) == ["Off the counter", "Mug"]

    tab.click("Manage")
    tab.click("Put back on the counter")
    _ = ann.send(reporting)
    expect asked_about(ann, mug) == 2
  })
}

test "deleting a sample takes its answers, and leaves the others" with test_tabs {
  play(() => {
    buyer = signed_in("buyer")
    (mug, tote) = (add_sample(buyer, "Mug"), add_sample(buyer, "Tote"))
    report_all(buyer, mug, [8, 9])
    report_all(buyer, tote, [20])
    tab = buyer.open_tab("/samples/{mug}")
    tab.click("Manage")
    tab.click("Delete…")
    expect tab.is_visible("Its costs and 2 answers will be gone for good.")
    tab.click("Delete")
    expect tab.texts(css(".sample-card h3")) == ["Tote"]
    expect asked_about(buyer, tote) == 1
  })
}

test "a sample isn't deleted if an answer has come since the buyer saw it" {
  play(() => {
    buyer = signed_in("buyer")
    mug = add_sample(buyer, "Mug")
    seen = Seen.of(buyer.send(Server.samples.one(mug)))
    report_all(invited("ann"), mug, [9])
    expect buyer.send(Server.samples.delete(seen)) fails e and e.code == "changed_elsewhere"
  })
}

test "staff who open the address of a sample's form are told why not, and get no field"
    with test_tabs {
  play(() => {
    (ann, mug) = (invited("ann"), add_sample(signed_in("buyer"), "Mug"))
    (address, refusal) = each(
      (Text("/samples/new"), "Only the shop's buyer can add a sample."),
      ("/samples/{mug}/edit", "That's only for the shop's buyer."),
    )

    tab = ann.open_tab(address)
    expect tab.is_visible(refusal) and tab.count(css("input, select, textarea")) == 0
  })
}
