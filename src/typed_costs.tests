// A typed cost is shown only on its form's screen, and is never stored on the device.
import calls { Edit }
import test_tabs { BrowserTab, TabStorageArea, css, open_tab, role }
import server/scenarios { wait }
import ../share/costs { Costs }
import ./helpers {
  add_sample, add_tote, delete_sample, details_for, end_session, invited, quoted_tote, report_all,
  sign_in_by_form, signed_in, usual_costs,
}
import ./main { play }
import ./samples

with scenarios, test_tabs

const not_kept = "What you typed couldn't be kept, and may not have been saved."

fn fill_in(tab: BrowserTab) {
  tab.type("Name", "Vase")
  tab.type("Setup cost", "777")
  tab.type("Unit cost", "6.66")
  tab.type("Expected audience", "400")
  tab.click("Add a price break")
  tab.type("Break 1 quantity", "250")
  tab.type("Break 1 cost", "4")
}

fn shows_a_figure(tab: BrowserTab) -> Bool {
  ["777", "6.66", "400", "250", "888", "999"].any(figure => tab.has_text(css("body"), figure))
}

test "typing that's lost on the way back from Settings isn't quoted at the counter or the pad" {
  play(() => {
    buyer = signed_in("buyer")
    (tote, _) = (add_sample(buyer, "Tote"), add_sample(buyer, "Mug"))
    (form, link) =
      each((Text("/samples/new"), "the shop's currency"), ("/samples/{tote}/edit", "Settings"))

    tab = buyer.open_tab(form)
    fill_in(tab)
    tab.click(link)
    tab.back()
    tab.click("Counter")
    expect not shows_a_figure(tab)
    tab.click("Mug")
    expect tab.is_visible("No interest") and not shows_a_figure(tab)

    expect tab.has_text(css("body"), not_kept)
    tab.click("Dismiss")
    expect not tab.has_text(css("body"), not_kept)
  })
}

test "costs that were typed and not saved aren't kept on the device" {
  play(() => {
    buyer = signed_in("buyer")
    mug = add_sample(buyer, "Mug")
    tab = buyer.open_tab(each("/samples/{mug}/edit", "/samples/new"))
    tab.type("Setup cost", "4321")
    wait(5s)
    tab.reload()
    expect not tab.value("Setup cost").contains("4321")
  })
}

test "a quote that was typed and not saved isn't kept on the device" {
  play(() => {
    buyer = signed_in("buyer")
    tab = buyer.open_tab("/samples/{add_tote(buyer, quoted_tote)}/edit")
    tab.type("Minimum order (optional)", "123")
    tab.type("Break 2 quantity", "4321")
    wait(5s)
    tab.reload()
    expect tab.value("Minimum order (optional)") == "50" and not tab.screen().contains("4321")
  })
}

// What has become of the form by the time that the buyer leaves it.
type Progress = typed | break_refused | saving_offline | typed_while_saving | clashed
type Exit = by_link | by_back | sample_deleted | session_ended | signed_out

fn open_form(tab: BrowserTab, is_editing: Bool) {
  tab.click("Counter")
  if is_editing {
    for target in ["Tote", "Manage", "Edit details and costs"] { tab.click(target) }
  } else {
    tab.click("Add a sample")
  }
}

fn go_on_to(tab: BrowserTab, progress: Progress, tote: Str) {
  save = css("form footer .primary")
  match progress {
    :typed => {}
    :break_refused => {
      tab.type("Break 1 cost", "8")
      tab.click(save)
      expect tab.is_visible("Break 1 needs a lower cost than the unit cost of $6.66.")
    }
    :saving_offline => {
      tab.set_network(:offline)
      tab.click(save)
    }
    :typed_while_saving => {
      tab.set_network(:late_request(1s))
      tab.click(save)
      for _ in 0..3 { tab.press_in("Unit cost", "9") }
    }
    :clashed => {
      theirs = details_for("Tote", Costs { ..usual_costs, setup: 888 })
      _ = signed_in("buyer").send(Server.samples.update(tote, Edit.of(details_for("Tote"), theirs)))
      wait(2s)
      tab.click(save)
    }
  }
}

fn has_stored_a_cost(tab: BrowserTab) -> Bool {
  TabStorageArea.all.any(area => {
    tab.stored_keys(area).any(key => tab.stored(area, key)?.contains("6.66") == true)
  })
}

test "however a sample's form is left, no other screen shows a cost, and none is stored" {
  set_time_limit(2m)
  play(() => {
    (is_editing, progress, exit) = (each(false, true), each(Progress.all), each(Exit.all))
    buyer = signed_in("buyer")
    (tote, mug) = (add_sample(buyer, "Tote"), add_sample(buyer, "Mug"))
    report_all(buyer, mug, [8, 10, 12])
    tab = open_tab("/")
    sign_in_by_form(tab, "buyer", "a-password")
    open_form(tab, is_editing)
    fill_in(tab)

    always(
      () => tab.is_visible("Setup cost") or not shows_a_figure(tab),
      () => {
        go_on_to(tab, progress, tote)
        match exit {
          :by_link => tab.click("Settings")
          :by_back => tab.back()
          :sample_deleted => delete_sample(buyer, tote)
          :signed_out => {
            tab.click("Sign out")
            wait(45s)
            tab.set_network(:ok)
            tab.visit("/")
            sign_in_by_form(tab, "buyer", "a-password")
          }
          :session_ended => {
            tab.set_network(:ok)
            end_session(tab, "buyer")
            sign_in_by_form(tab, "buyer", "a-password")
          }
        }

        wait(45s)
        tab.set_network(:ok)
        wait(10s)
        expect not has_stored_a_cost(tab)

        // The page tries to put the typing back when its form is next opened.
        if exit is :by_link { tab.back() }
        if exit is :by_back { tab.forward() }

        for target in ["Counter", "Mug"] { tab.click(target) }
        tab.type("Another amount", "1260")
        tab.click("Record")
        expect tab.is_visible("Correct it") and not has_stored_a_cost(tab)
      },
    )
  })
}

test "a typed cost isn't added to a notice that was already quoting lost typing" {
  play(() => {
    buyer = signed_in("buyer")
    tab = buyer.open_tab("/samples/{add_sample(buyer, "Mug")}")
    tab.type("Another amount", "45")
    tab.click(role(:tab, "Answers"))
    open_form(tab, is_editing: false)
    fill_in(tab)
    tab.click("Settings")
    tab.back()
    tab.click("Counter")
    expect not shows_a_figure(tab)
  })
}

test "a typed cost is put back in its form when the buyer follows a link and goes Back" {
  play(() => {
    tab = signed_in("buyer").open_tab("/samples/new")
    tab.type("Unit cost", "6.66")
    tab.click("the shop's currency")
    tab.back()
    expect tab.value("Unit cost") == "6.66" and not tab.is_visible("Dismiss")
  })
}

test "an answer that was typed and never recorded is quoted, if no sample's form was opened" {
  play(() => {
    mug = add_sample(signed_in("buyer"), "Mug")
    tab = (if each(false, true) { invited("ann") } else { signed_in("buyer") }).open_tab(
      "/samples/{mug}"
    )
    tab.type("Another amount", "45")
    tab.click(role(:tab, "Answers"))
    expect tab.has_text(css("body"), "You had typed: “45”")
  })
}

test "Cancel leaves a sample's form with nothing saved, shown or said of what was typed" {
  play(() => {
    buyer = signed_in("buyer")
    mug = add_sample(buyer, "Mug")
    tab = buyer.open_tab("/")
    tab.click("Add a sample")
    tab.type("Name", "Vase")
    tab.type("Setup cost", "777")
    tab.click("Cancel")
    expect tab.address() == "/" and not tab.screen().contains("Vase")
    expect not shows_a_figure(tab) and not tab.is_visible("Dismiss")

    for target in ["Mug", "Manage", "Edit details and costs"] { tab.click(target) }
    tab.type("Setup cost", "777")
    tab.click("Cancel")
    expect tab.address() == "/samples/{mug}"
    expect not shows_a_figure(tab) and not tab.is_visible("Dismiss")
    expect buyer.send(Server.samples.details(mug)) == details_for("Mug")
  })
}

test "once a sample's form has been opened, no lost typing is quoted until a reload" {
  play(() => {
    buyer = signed_in("buyer")
    _ = add_sample(buyer, "Mug")
    tab = buyer.open_tab("/")
    for target in ["Add a sample", "Counter", "Mug"] { tab.click(target) }
    tab.type("Another amount", "45")
    tab.click(role(:tab, "Answers"))
    expect tab.has_text(css("body"), not_kept) and not tab.has_text(css("body"), "45")

    tab.reload()
    tab.click(role(:tab, "Demand"))
    tab.type("Another amount", "45")
    tab.click(role(:tab, "Answers"))
    expect tab.has_text(css("body"), "You had typed: “45”")
  })
}
