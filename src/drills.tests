import test_tabs { css }
import server/scenarios
import ./main { play }
import ./testing/account_helpers { invited, signed_in }
import ./testing/lab_helpers { network_lab, remove_lab }
import ./testing/promise_helpers { agree }
import ./testing/sample_regions { six_partners, wend_valley }
import ./testing/trial_helpers { totals }

with scenarios

test "the areas are ranked by what they'd leave uncovered, and each opens a trial" with test_tabs {
  play(() => {
    _ = wend_valley()
    tab = signed_in("admin").open_tab("/trial")
    expect tab.texts(css(".areas a")) == ["Uplands", "Lower Wend", "Estuary", "Eastern Plain"]
    expect tab.texts(css(".areas .gauge"))
      == ["210 of 210 uncovered", "68 of 180 uncovered", "10 of 36 uncovered", "9 of 9 uncovered"]

    tab.click(css("a", text: "Lower Wend"))
    expect tab.is_checked("Ferryton Utilities Lab") and tab.is_checked("Millbrook Water Works")
    expect totals(tab) == ["180", "112", "68"]
  })
}

test "a saved trial is run again with new promises, by another coordinator" with test_tabs {
  play(() => {
    (alder, birch) = (network_lab("Alder", 30, 0), network_lab("Birch", 7, 20))
    tab = signed_in("admin").open_tab("/trial")
    tab.click("Alder")
    tab.click("Save")
    tab.type("Name", "Spring flood")
    tab.click("Save the trial")

    agree(alder, birch, 20)
    theirs = invited("coco", :coordinator).0.open_tab("/trial")
    expect theirs.texts(css(".saved li")) == ["Spring flood Alder 10 of 30 uncovered"]
    theirs.click("Delete Spring flood")
    theirs.click("Delete")
    expect not theirs.is_visible("Saved trials")
  })
}

test "a saved trial is still listed once its labs have all been removed" with test_tabs {
  play(() => {
    (pine, admin) = (six_partners().pine, signed_in("admin"))
    admin.send(Server.drills.save([pine.id], "Flood"))
    remove_lab(pine)
    expect admin.open_tab("/trial").texts(css(".saved li"))
      == ["Flood Its labs have all left the network. 0 of 0 uncovered"]
  })
}

test "a saved trial needs a lab and a name of its own, and is only for coordinators" {
  play(() => {
    (alder, admin) = (network_lab("Alder", 30, 0), signed_in("admin"))
    saving = Server.drills.save([alder.id], "Flood")
    admin.send(saving)
    expect admin.send(saving) fails e and e.message == "A saved trial already has that name."
    expect admin.send(Server.drills.save(["no-such-lab"], "Fire")) fails e
      and e.message == "Tick at least one lab first."

    id = admin.send(Server.drills.risks()).saved[0].id
    for call in [saving, Server.drills.delete(id)] {
      expect alder.staff.send(call) fails e and e.kind is :forbidden
    }

    expect alder.staff.send(Server.drills.risks()) fails e and e.kind is :forbidden
  })
}

test "a stray space doesn't split an area in two" {
  play(() => {
    (alder, birch) = (network_lab("Alder", 10, 0), network_lab("Birch", 0, 10, area: "Lower  Wend"))
    agree(alder, birch, 10)
    expect signed_in("admin").send(Server.drills.risks()).areas.map(it => it.uncovered) == [10]
  })
}
