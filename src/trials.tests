import test_tabs { BrowserTab, becomes_true, css }
import server/scenarios { anonymous }
import ./drills
import ./main { play }
import ./testing/account_helpers { disable, invited, signed_in }
import ./testing/lab_helpers {
  TestLab, admitted_lab, arsenic, coliform, lead, list_test, network_lab, nitrate, nitrate_screen,
  set_figures, waiting_lab,
}
import ./testing/promise_helpers { agree, asking }
import ./testing/sample_regions { SharedBackup, shared_backup, six_partners, wend_valley }
import ./testing/trial_helpers { ids, totals, trial_tab }

with scenarios

fn gaps(tab: BrowserTab) -> List<Text> { tab.texts(css(".gaps tbody tr")) }

test "a flood closes two labs that count on the same backup" with test_tabs {
  play(() => {
    _ = wend_valley()
    tab = invited("coco", :coordinator).0.open_tab("/")
    tab.click("Millbrook Water Works")
    expect totals(tab) == ["117", "112", "5"]

    // County has room for 70 of the 100 coliform samples, and for 30 of the 35 nitrate samples.
    tab.click("Close all of Lower Wend")
    expect totals(tab) == ["180", "112", "68"]
    overloaded = "County Public Health Lab is overloaded."
    expect gaps(tab) == [
      "{coliform} Millbrook Water Works, Millbrook Ferryton Utilities Lab is closed too. {overloaded} Backup is promised for only 75. 38 of 80",
      "{coliform} Ferryton Utilities Lab, Ferryton {overloaded} Backup is promised for only 40. 17 of 45",
      "{nitrate} Ferryton Utilities Lab, Ferryton {overloaded} Backup is promised for only 10. 9 of 18",
      "{nitrate} Millbrook Water Works, Millbrook {overloaded} 4 of 25",
    ]

    tab.reload()
    tab.click("Ridgeline Analytical")
    expect totals(tab) == ["230", "100", "130"]
    expect gaps(tab).has("{lead} Ridgeline Analytical, Ashby No backup is promised. 30 of 30")
    tab.click("Start again")
    expect not tab.is_checked("Ridgeline Analytical") and totals(tab).is_empty()
  })
}

test "an open request covers nothing, and a trial follows a new promise" with test_tabs {
  play(() => {
    (alder, birch) = (network_lab("Alder", 30, 0), network_lab("Birch", 0, 30))
    alder.staff.send(asking(network_lab("Cedar", 0, 30), 30))
    tab = trial_tab([alder])
    expect totals(tab) == ["30", "0", "30"]
    agree(alder, birch, 30)
    expect becomes_true(15s, () => totals(tab) == ["30", "30", "0"])
    expect tab.is_visible("Every listed sample has a backup with room for it.")
  })
}

test "a closed lab that has listed nothing isn't called covered" with test_tabs {
  play(() => {
    tab = trial_tab([admitted_lab("Alder")])
    expect tab.texts(css(".alert"))
      == ["No tests are listed for Alder, so those samples aren't counted."]
  })
}

test "only a coordinator runs a trial, and only on the network's labs" {
  play(() => {
    (alder, fir) = (network_lab("Alder", 30, 0), waiting_lab("Fir"))
    list_test(fir, nitrate, 99, 99)
    running = Server.trials.run([alder.id, alder.id, fir.id, "no-such-lab"])
    expect alder.staff.send(running) fails e and e.kind is :forbidden
    expect anonymous().send(running) fails e and e.kind is :signed_out

    trial = signed_in("admin").send(running)
    expect trial.closed.size == 1 and trial.tests[0].needs.map(need => need.uncovered) == [30]
    expect trial.tests[0].room.is_empty()
  })
}

test "the drawing shows each backup's load, and who still has room" with test_tabs {
  play(() => {
    valley = wend_valley()
    tab = trial_tab([valley.millbrook, valley.ferry])
    expect tab.texts(css(".flows .badge")) == ["55 uncovered", "13 uncovered", "All covered"]

    card = "article[aria-label='{coliform}']"
    expect tab.texts(css("{card} .diagram small"))
      == ["80 a day", "45 a day", "Closed too", "Takes 70 · 100 promised of 70 spare", "55 a day"]
    expect tab.texts(css("{card} .overloaded b")) == ["County Public Health Lab"]
    expect tab.texts(css("{card} .routes li")) == [
      "Millbrook Water Works: room for 42 at County Public Health Lab, leaving 38.",
      "Ferryton Utilities Lab: room for 28 at County Public Health Lab, leaving 17.",
    ]
    expect tab.texts(css("{card} .room-left")) == [
      "There would still be room at Ridgeline Analytical (35), Eastfield College Lab (25), and Harbor District Lab (10).",
    ]

    // Millbrook's 80 samples are the thickest stack, so each is 0.55 high. They begin at 23, and
    // its 38 uncovered ones go to the third row, at the top of a stack of 55.
    expect tab.count(css("{card} path")) == 5
    expect tab.attribute(css("{card} path:nth-child(1)"), "class") == "ribbon-broken"
    expect tab.attribute(css("{card} path:nth-child(3)"), "d")
      == "M0 46.1 C50 46.1 50 209.9 100 209.9 V230.8 C50 230.8 50 67.0 0 67.0 Z"
  })
}

test "the gaps are downloaded as a spreadsheet" with test_tabs {
  play(() => {
    (alder, birch) = (network_lab("Alder", 1200, 0), network_lab("Birch", 5, 20))
    agree(alder, birch, 20)
    tab = trial_tab([alder])
    tab.click("Download")
    expect tab.downloads()[0].text().replace("\"", "").lines()[1..]
      == ["{nitrate},Alder,Alder Town,1200,1180,Backup is promised for only 20."]
  })
}

test "a trial goes by today's daily samples, and offers only the room that's left" with test_tabs {
  play(() => {
    (alder, birch) = (network_lab("Alder", 40, 0), network_lab("Birch", 0, 45))
    cedar = network_lab("Cedar", 32, 0)
    agree(alder, birch, 40)
    agree(cedar, birch, 30)
    set_figures(alder, 10, 0)

    tab = trial_tab([alder, cedar])
    expect totals(tab) == ["42", "40", "2"]
    expect tab.texts(css(".room-left")) == ["There would still be room at Birch (5)."]
    expect alder.staff.open_tab(nitrate_screen).texts(css(".backups .gauge small"))
      == ["Promised us 40, which is more than we now run."]
  })
}

test "a lab whose backups take nothing isn't told that the whole region is full" with test_tabs {
  play(() => {
    (alder, birch) = (network_lab("Alder", 10, 0), network_lab("Birch", 0, 10))
    _ = network_lab("Cedar", 0, 25)
    if each(false, true) { agree(alder, birch, 10) }

    tab = trial_tab([alder, birch])
    expect tab.texts(css(".routes li")) == ["Alder: no backup with room, leaving 10."]
    expect tab.texts(css(".room-left")) == ["There would still be room at Cedar (25)."]
  })
}

test "a trial names the four labs with the most room, and counts the rest" with test_tabs {
  play(() => {
    expect trial_tab([six_partners().alder]).texts(css(".room-left"))
      == ["There would still be room at Pine (60), Oak (50), Fir (40), Elm (30), and 2 other labs."]
  })
}

// ## Passing on a share that isn't needed

fn closing(labs: [TestLab]) -> TestOutcome {
  copy signed_in("admin").send(Server.trials.run(ids(labs))).tests[0]
}

fn TestOutcome.sendings(self) -> List<Text> {
  @loads.flat_map(load => load.calls.map(it => "{it.lab.name} {it.taken} to {load.backup.name}"))
}

fn TestOutcome.uncovered(self) -> List<Int> { @needs.map(need => need.uncovered) }

test "a lab with another backup leaves the shared one to a lab that has none" {
  play(() => {
    (SharedBackup { alder, birch, .. }, admin) = (shared_backup(), signed_in("admin"))
    outcome = closing([alder, birch])
    expect outcome.sendings() == ["Alder 0 to Cedar", "Birch 30 to Cedar", "Alder 30 to Elm"]
    expect outcome.uncovered() == [0, 0]
    expect outcome.loads[0].wanted() == 60 and outcome.loads[0].spare == 30

    admin.send(Server.drills.save([alder.id, birch.id], "Flood"))
    risks = admin.send(Server.drills.risks())
    expect (risks.saved + risks.areas).map(it => "{it.name} {it.uncovered} of {it.daily}")
      == ["Flood 0 of 60", "Lower Wend 0 of 60", "Uplands 0 of 0"]
  })
}

test "a lab's samples are only booked once, and a real shortage is still shared" {
  play(() => {
    SharedBackup { alder, birch, elm, .. } = shared_backup()
    alone = closing([alder])
    expect alone.loads.sum(load => load.taken()) == 30 and alone.room.sum(it => it.samples) == 30

    short = closing([alder, birch, elm])
    expect short.sendings() == ["Alder 15 to Cedar", "Birch 15 to Cedar", "Alder 0 to Elm"]
    expect short.uncovered() == [15, 15]
  })
}

test "several labs move along to their other backups, to make room for one" {
  play(() => {
    [alder, birch, oak] =
      ["Alder", "Birch", "Oak"].map(it => network_lab(it, 10, 0, arsenic)) else never
    [cedar, elm, fir] =
      ["Cedar", "Elm", "Fir"].map(it => network_lab(it, 0, 10, arsenic)) else never
    for (asker, backup) in [(alder, cedar), (birch, cedar), (birch, elm), (oak, elm), (oak, fir)] {
      agree(asker, backup, 10, arsenic)
    }

    outcome = closing([alder, birch, oak])
    expect outcome.uncovered() == [0, 0, 0]
    expect outcome.sendings() == [
      "Alder 10 to Cedar", "Birch 0 to Cedar", "Birch 10 to Elm", "Oak 0 to Elm", "Oak 10 to Fir",
    ]
  })
}

test "a share is only passed on under a promise, and the order of ticking doesn't matter" {
  play(() => {
    SharedBackup { alder, birch, cedar, .. } = shared_backup()
    (oak, _) = (network_lab("Oak", 30, 0, arsenic), network_lab("Fir", 0, 50, arsenic))
    agree(oak, cedar, 30, arsenic)

    outcome = closing([alder, birch, oak])
    expect outcome.loads.map(load => (load.taken_from(alder.id), load.taken()))
      == [(0, 30), (30, 30)]
    expect outcome.needs.all(need => need.covered >= 10) and outcome.uncovered().sum() == 30
    expect outcome.room.map(it => "{it.lab.name} {it.samples}") == ["Fir 50"]
    expect closing([oak, alder, birch]) == outcome and closing([birch, oak, alder]) == outcome
  })
}

test "an overpromised backup is marked, but is only blamed for a real gap" with test_tabs {
  play(() => {
    SharedBackup { alder, birch, cedar, .. } = shared_backup()
    agree(network_lab("Oak", 30, 0, arsenic), cedar, 30, arsenic)
    tab = trial_tab([alder, birch])
    expect totals(tab) == ["60", "60", "0"] and gaps(tab).is_empty()
    expect tab.texts(css(".routes li"))
      == ["Alder: room for 30 at Elm.", "Birch: room for 30 at Cedar."]
    expect tab.texts(css(".overloaded")) == ["Cedar Takes 30 · 60 promised of 30 spare"]
    expect tab.count(css(".diagram path")) == 2  // Nothing runs from Alder to Cedar.

    // Birch and Oak keep their 10 each at Cedar, and Birch, the older lab, gets Alder's too.
    tab.click("Oak")
    tab.click("Download")
    expect totals(tab) == ["90", "60", "30"]
    expect tab.downloads()[0].text().replace("\"", "").lines()[1..] == [
      "Arsenic,Birch,Birch Town,30,10,Cedar is overloaded.",
      "Arsenic,Oak,Oak Town,30,20,Cedar is overloaded.",
    ]
  })
}

test "a backup's box holds its name, its mark and the largest figures" with test_tabs {
  play(() => {
    (alder, elm) = (network_lab("Alder", 1_000_000, 0), network_lab("Elm", 0, 1_000_000))
    agree(alder, elm, 1_000_000)
    disable("elm")

    tab = trial_tab([alder])
    for width in [1280, 1030, 390] {
      tab.resize(width, 1200)
      parts = tab.bounding_boxes(css("[aria-label=Backups] li > *")).map(box => box.height)
      expect parts.size == 3 and parts.all(height => height >= 12.0)
      expect parts.sum() <= tab.bounding_boxes(css("[aria-label=Backups] li"))[0].height
    }
  })
}

test "room still counts where nobody can sign in, but the coordinator is warned" with test_tabs {
  play(() => {
    alder = network_lab("Alder", 10, 0)
    _ = (network_lab("Cedar", 0, 5), network_lab("Elm", 0, 30))
    disable("elm")
    expect trial_tab([alder]).texts(css(".room-left"))
      == ["There would still be room at Elm (30, but nobody can sign in) and Cedar (5)."]
  })
}
