import test_tabs { becomes_true, css }
import server/scenarios
import ./listings { ListedTest }
import ./main { play }
import ./rows { Figures }
import ./testing/account_helpers { refusal }
import ./testing/lab_helpers { arsenic, network_lab, nitrate, nitrate_screen, set_figures }
import ./testing/promise_helpers { agree, asking, promised_by, seen_promise }

with scenarios

test "either lab can reduce or end a promise, but neither can raise it, and nobody else can" {
  play(() => {
    (alder, birch) = (network_lab("Alder", 40, 0), network_lab("Birch", 0, 50))
    agree(alder, birch, 30)
    (party, cedar) = (each(copy alder, copy birch).staff, network_lab("Cedar", 9, 9).staff)
    seen = seen_promise(alder, birch, 30)
    for call in [Server.promises.reduce(seen, 5), Server.promises.end(seen)] {
      expect refusal(cedar, call) == "That promise no longer stands."
    }

    expect refusal(party, Server.promises.reduce(seen, 31)).starts_with("Enter fewer than 30.")
    party.send(Server.promises.reduce(seen, 12))
    expect promised_by(birch) == ["Alder 12"]

    expect party.send(Server.promises.end(seen)) fails e and e.code == "changed_elsewhere"
    party.send(Server.promises.end(seen_promise(alder, birch, 12)))
    expect promised_by(birch).is_empty()
  })
}

test "spare capacity can fall to the largest single promise, and no further" {
  play(() => {
    (alder, birch) = (network_lab("Alder", 40, 0), network_lab("Birch", 0, 50))
    agree(network_lab("Cedar", 20, 0), birch, 20)
    agree(alder, birch, 30)
    set_figures(birch, 0, 30)
    expect set_figures(birch, 0, 29) fails e and e.message.starts_with("You've promised one lab 30")
  })
}

test "neither lab can stop listing a test that has a promise or an open request" {
  play(() => {
    (alder, birch) = (network_lab("Alder", 40, 40), network_lab("Birch", 40, 40))
    if each(true, false) { agree(alder, birch, 30) } else { alder.staff.send(asking(birch, 30)) }
    seen = Seen.of(ListedTest { test: nitrate, figures: Figures { daily: 40, spare: 40 } })
    for lab in [alder, birch] {
      expect refusal(lab.staff, Server.listings.remove(seen)).starts_with("This test still has")
    }
  })
}

test "a lab sees who shares its backup, until the backup reduces that promise" with test_tabs {
  play(() => {
    (alder, birch) = (network_lab("Alder", 50, 0), network_lab("Birch", 0, 40))
    agree(alder, birch, 30)
    agree(network_lab("Cedar", 20, 0), birch, 20)
    (ours, theirs) = (alder.staff.open_tab(nitrate_screen), birch.staff.open_tab(nitrate_screen))
    expect ours.texts(css(".backups .gauge small"))
      == ["Promised us 30, but we could get just 24 if Cedar closed too."]
    expect theirs.texts(css(".counting .number"))
      == ["50 promised of 40 spare", "30 a day", "20 a day"]

    theirs.click("Reduce or end the promise that Birch stands by for Cedar")
    theirs.type("Samples a day from now on", "10")
    theirs.click("Change the promise")
    expect becomes_true(15s, () => ours.is_visible("Promised us 30, and has room for them."))

    ours.click("Reduce or end the promise that Birch stands by for Alder")
    ours.type("Samples a day from now on", "0")
    ours.click("Change the promise")
    expect promised_by(birch) == ["Cedar 10"]
    expect ours.is_visible("No lab has promised to take these samples yet.")
  })
}

test "when two labs back each other up, each dialog says who stands by for whom" with test_tabs {
  play(() => {
    (alder, birch) = (network_lab("Alder", 10, 10, arsenic), network_lab("Birch", 10, 10, arsenic))
    agree(alder, birch, 10, arsenic)
    agree(birch, alder, 10, arsenic)
    tab = alder.staff.open_tab("/tests/{arsenic}")
    rest = "for 10 samples a day of Arsenic. Birch will be told, and raising it again takes a new request."

    tab.click(css(".backups button"))
    expect tab.texts(css("dialog p")) == ["Birch stands by for Alder, {rest}"]
    tab.click("Cancel")

    tab.click(css(".counting button"))
    expect tab.texts(css("dialog p")) == ["Alder stands by for Birch, {rest}"]
    tab.type("Samples a day from now on", "0")
    tab.click("Change the promise")
    expect tab.count(css(".counting li")) == 0 and tab.texts(css(".backups li a")) == ["Birch"]
  })
}

test "whichever promise a lab ends, its button and its dialog had named that one" with test_tabs {
  play(() => {
    names = ["Alder", "Birch", "Cedar"]
    labs = names.map(name => network_lab(name, 9, 9))
    for a, asker in labs {
      for b, backup in labs {
        if a != b { agree(asker, backup, 3) }
      }
    }

    tab = labs[1].staff.open_tab(nitrate_screen)
    button = css("{each(".backups", ".counting")} li:nth-child({each(1, 2)}) button")
    label = tab.attribute(button, "aria-label")
    tab.click(button)
    (title, words) = (tab.attribute(css("dialog"), "aria-label"), tab.texts(css("dialog strong")))
    tab.type("Samples a day from now on", "0")
    tab.click("Change the promise")

    backup = labs.find_where(lab => promised_by(lab).size == 1) else panic("none has ended")
    asker = names.first_where(it => it != names[backup] and promised_by(labs[backup]) != ["{it} 3"])
      else never
    ended = "{names[backup]} stands by for {asker}"
    expect label == "Reduce or end the promise that {ended}" and title == label and words == [ended]
  })
}
