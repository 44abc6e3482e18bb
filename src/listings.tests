import test_tabs { css }
import server/scenarios
import ./main { play }
import ./testing/account_helpers { joined }
import ./testing/lab_helpers {
  admitted_lab, ask_to_join, coliform, colleague_at, list_test, nitrate, waiting_lab,
}

with scenarios

test "a lab lists a test, changes its figures, and stops listing it" with test_tabs {
  play(() => {
    tab = waiting_lab("Alder").staff.open_tab("/")
    expect tab.is_visible("Begin by listing a test that you run.")
    tab.click("List a test")
    tab.type("Test", coliform)
    tab.type("Daily samples", "-4")
    tab.type("Spare capacity", "15")
    tab.click("Add the test")
    expect tab.is_visible("Enter a whole number from 0 to 1,000,000.")
    tab.type("Daily samples", "40")
    tab.click("Add the test")

    tab.click(coliform)
    tab.reload()
    tab.click("Update figures")
    tab.type("Spare capacity", "1200")
    tab.click("Save")
    expect tab.has_text(css("main"), "We run 40 a day, and have room for 1,200 more.")

    tab.click("Update figures")
    tab.click("We no longer run this test")
    tab.click("Stop listing it")
    expect tab.is_visible("Begin by listing a test that you run.")
  })
}

test "a test is listed once, from the network's list, and only by a lab's staff" {
  play(() => {
    (alder, di, figures) = (admitted_lab("Alder"), joined("di"), Figures { daily: 1, spare: 1 })
    list_test(alder, nitrate, 40, 15)
    expect alder.staff.send(Server.listings.add(nitrate, figures)) fails e
      and e.message == "Your lab already lists that test."
    expect alder.staff.send(Server.listings.add("Taste", figures)) fails e
      and e.message == "Choose one of the network's tests."

    ask_to_join(di, alder)
    expect di.send(Server.listings.add(coliform, figures)) fails e and e.kind is :forbidden
    expect di.send(Server.listings.at_lab(alder.id)) fails e and e.kind is :not_found
  })
}

test "a screen that's out of date can't undo a colleague's figures" {
  play(() => {
    alder = admitted_lab("Alder")
    list_test(alder, nitrate, 40, 15)
    (di, was) = (colleague_at(alder, "di"), Figures { daily: 40, spare: 15 })
    _ = di.send(Server.listings.update(nitrate, Edit.of(was, Figures { ..was, spare: 5 })))

    late_edit = Server.listings.update(nitrate, Edit.of(was, Figures { ..was, daily: 50 }))
    late_removal = Server.listings.remove(Seen.of(ListedTest { test: nitrate, figures: was }))
    expect alder.staff.send(late_edit) fails e and e.code == "changed_elsewhere"
    expect alder.staff.send(late_removal) fails e and e.code == "changed_elsewhere"
  })
}
