import test_tabs { BrowserTab, becomes_true, css }
import server/scenarios { anonymous }
import ./account { signed_in }
import ./labs { TestLab, waiting_lab }
import ./listings { coliform, list_test }
import ./main { play }
import ./people { id_of }
import ./region { arsenic, arsenic_lab, wend_valley }
import ./requests { agree, asking }

with scenarios

// Closing Alder leaves 30 of its 50 uncovered. Elm and Fir have promised nothing.
pub data Copse { alder: TestLab, cedar: TestLab, elm: TestLab, fir: TestLab }

pub fn copse() -> Copse {
  (alder, cedar) = (arsenic_lab("Alder", 50, 0), arsenic_lab("Cedar", 0, 20))
  agree(alder, cedar, 20, arsenic)
  Copse { alder, cedar, elm: arsenic_lab("Elm", 0, 25), fir: arsenic_lab("Fir", 0, 10) }
}

fn ids(labs: [TestLab]) -> List<Text> { labs.map(lab => copy lab.id) }

pub fn trial_tab(closed: [TestLab]) -> BrowserTab {
  signed_in("admin").open_tab("/trial?closed={ids(closed).join(",")}")
}

pub fn lines(tab: BrowserTab) -> List<Text> { tab.texts(css(".plan tbody tr")) }
fn staying(tab: BrowserTab) -> List<Text> { tab.texts(css(".plan .outcome :is(b, li)")) }

fn leave_out(tab: BrowserTab, name: Str) {
  tab.type("Leave out of the plan", name)
  tab.click(css("[role=option]", text: name))
}

pub fn disable(name: Str) {
  admin = signed_in("admin")
  admin.send(Server.people.set_disabled(id_of(admin, name), true))
}

test "a trial with gaps shows a plan, and a coordinator leaves a lab out of it" with test_tabs {
  play(() => {
    Copse { alder, elm, .. } = copse()
    if each(false, true) { alder.staff.send(asking(elm, 7, arsenic)) }
    tab = trial_tab([alder])
    whole: List<Text> = ["Arsenic Alder Elm 25 25", "Arsenic Alder Fir 5 5"]
    expect lines(tab) == whole
    expect tab.texts(css(".outcome"))
      == ["If it's all accepted, 30 more would be covered, and 0 would stay uncovered."]

    leave_out(tab, "Elm")
    tab.reload()
    expect lines(tab) == ["Arsenic Alder Fir 10 10"]
    expect staying(tab)
      == ["20 would stay uncovered", "Arsenic: 20 would fit at Elm, which you left out."]

    tab.click("Start again")
    tab.click("Alder")
    expect lines(tab) == whole
  })
}

test "the plan follows who can sign in, and not the order of ticking" with test_tabs {
  play(() => {
    (alder, birch) = (arsenic_lab("Alder", 30, 0), arsenic_lab("Birch", 30, 0))
    _ = arsenic_lab("Elm", 0, 40)
    tab = trial_tab([birch, alder])
    expect lines(tab) == ["Arsenic Alder Elm 30 30", "Arsenic Birch Elm 10 10"]
    expect lines(trial_tab([alder, birch])) == lines(tab)
    expect staying(tab) == ["20 would stay uncovered", "Arsenic: no open lab has room for 20."]

    disable("birch")
    at_birch = "Arsenic: 30 at Birch, since nobody can sign in there to ask."
    expect becomes_true(5s, () => lines(tab) == ["Arsenic Alder Elm 30 30"])
    expect staying(tab) == ["30 would stay uncovered", at_birch]

    disable("elm")
    at_elm = "Arsenic: 30 would fit at Elm, but nobody can sign in there to answer."
    expect becomes_true(5s, () => lines(tab).is_empty())
    expect staying(tab) == ["60 would stay uncovered", at_birch, at_elm]
  })
}

test "a line that relies on another lab moving is marked with that lab" with test_tabs {
  play(() => {
    (alder, birch) = (arsenic_lab("Alder", 30, 0), arsenic_lab("Birch", 30, 0))
    for name in ["Cedar", "Elm"] { agree(alder, arsenic_lab(name, 0, 30), 30, arsenic) }
    (left_out, asked) = each(("Cedar", "Elm"), ("Elm", "Cedar"))
    tab = trial_tab([alder, birch])
    leave_out(tab, left_out)
    expect lines(tab)
      == ["Arsenic Birch {asked} Would be overbooked. Also counted on by Alder. 30 30"]
    expect staying(tab) == ["0 would stay uncovered"]

    leave_out(tab, asked)
    expect lines(tab).is_empty()
    expect tab.texts(css(".outcome p"))
      == ["There's nothing to propose, so 30 would stay uncovered."]
  })
}

test "each test with a gap has its own lines" {
  play(() => {
    valley = wend_valley()
    showing = Server.trial_plans.show(ids([valley.millbrook, valley.ferry]), [])
    tests = signed_in("admin").send(showing).tests
    expect tests.map(it => (it.test, it.lines.sum(line => line.adds), it.uncovered))
      == [(Text(coliform), 55, 0), ("Nitrate and nitrite", 12, 1)]

    // College and Harbor have promised nothing. Ridgeline has 10 unpromised, and 25 more unused.
    expect tests[0].lines.map(it => "{it.asker.town} {it.backup.town} {it.total}") == [
      "Millbrook Eastfield 25",
      "Millbrook Saltmarsh 10",
      "Millbrook Ashby 3",
      "Ferryton Ashby 17",
    ]
  })
}

test "only a coordinator sees a plan, and it has only the network's labs" {
  play(() => {
    (alder, oak) = (arsenic_lab("Alder", 30, 0), waiting_lab("Oak"))
    list_test(oak, arsenic, 99, 99)
    showing = Server.trial_plans.show([alder.id, alder.id, "no-such-lab"], ["nor-this"])
    expect alder.staff.send(showing) fails e and e.kind is :forbidden
    expect anonymous().send(showing) fails e and e.kind is :signed_out

    [only] = signed_in("admin").send(showing).tests else never
    expect only.lines.is_empty() and only.uncovered == 30
  })
}
