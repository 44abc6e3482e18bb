import test_tabs { css }
import server/scenarios
import ./colleagues
import ./labs
import ./main { play }
import ./testing/account_helpers { refusal, signed_in }
import ./testing/lab_helpers {
  admit_lab, admitted_lab, list_test, remove_lab, seen_at, waiting_lab,
}

with scenarios

test "a coordinator adds a test, which can't be removed once a lab lists it" with test_tabs {
  play(() => {
    (alder, admin) = (admitted_lab("Alder"), signed_in("admin"))
    name: TestName = "Iron/manganese & 1,4-dioxane (100%?) #2.js"
    office = admin.open_tab("/labs")
    office.click("List of tests")
    for added in [copy name, "Typo"] {
      office.type("New test", added)
      office.click("Add")
    }

    office.click("Remove Typo")
    expect not office.is_visible("Typo")

    list_test(alder, name, 3, 4)
    expect refusal(admin, Server.catalog.remove(name))
      == "A lab lists that test, so it has to stay."
    office.reload()
    expect office.texts(css("li", showing: "Iron")) == ["{name} 1 lab"]

    theirs = alder.staff.open_tab("/")
    theirs.click(name)
    theirs.reload()
    expect theirs.texts(css("h1")) == [Text(name)]
  })
}

test "a test is only added once, and only by a coordinator" {
  play(() => {
    (alder, admin) = (admitted_lab("Alder"), signed_in("admin"))
    admin.send(Server.catalog.add("Radon"))
    expect refusal(admin, Server.catalog.add(each(" radon", "pfas")))
      == "That test is already on the list."
    expect refusal(admin, Server.catalog.remove("PFAS")) == "The standard tests can't be removed."
    for call in [Server.catalog.add("Taste"), Server.catalog.remove("Radon")] {
      expect alder.staff.send(call) fails e and e.kind is :forbidden
    }
  })
}

test "a registration that was abandoned doesn't keep a test on the list" {
  play(() => {
    (fir, admin) = (waiting_lab("Fir"), signed_in("admin"))
    admin.send(Server.catalog.add("Typo"))
    list_test(fir, "Typo", 3, 4)
    fir.staff.send(Server.colleagues.leave(fir.id))
    admin.send(Server.catalog.remove("Typo"))
    expect not admin.send(Server.catalog.names()).has("Typo")
  })
}

test "a test's labs are just those that a coordinator can find, whatever has become of them" {
  play(() => {
    (fir, admin) = (waiting_lab("Fir"), signed_in("admin"))
    admin.send(Server.catalog.add("Radon"))
    list_test(fir, "Radon", 3, 4)
    if each(false, true) { admit_lab(fir) }
    if each(false, true) { remove_lab(fir) }
    if each(false, true) { admin.send(Server.colleagues.remove(seen_at(fir, "fir"))) }

    found = admin.send(Server.labs.directory()).size
    radon = admin.send(Server.catalog.entries()).first_where(it => it.name == "Radon")
    expect radon?.labs == found and radon?.may_remove == (found == 0)
  })
}

// ## A test's address

test "tests with dots and slashes in their names open, and can be changed and dropped"
    with test_tabs {
  play(() => {
    (alder, admin) = (admitted_lab("Alder"), signed_in("admin"))
    names: List<TestName> = ["Fe/Mn/.", "Ra-226/228", "./x"]
    for name in names {
      admin.send(Server.catalog.add(name))
      list_test(alder, name, 3, 4)
    }

    tab = alder.staff.open_tab("/tests/Ra-226%2F228")
    expect tab.texts(css("h1")) == ["Ra-226/228"]
    for name in names {
      tab.click("Our lab")
      tab.click(name)
      expect tab.texts(css("h1")) == [Text(name)]
      tab.reload()
      expect tab.texts(css("h1")) == [Text(name)]
    }

    tab.click("Update figures")
    tab.type("Daily samples", "9")
    tab.click("Save")
    expect tab.has_text(css("hgroup"), "We run 9 a day, and have room for 4 more.")
    tab.click("Update figures")
    tab.click("We no longer run this test")
    tab.click("Stop listing it")
    expect tab.texts(css("tbody a")) == ["Fe/Mn/.", "Ra-226/228"]

    admin.open_tab("/catalog").click("Remove ./x")
    expect not admin.send(Server.catalog.names()).has("./x")
  })
}

// What has a meaning in an address, with a letter or two to go between.
const pieces: List<Text> =
  ".|..|/|/|\\|x|é| |%|%2e|%2F|?|#|&|=|+|;|:|-|.js|\t|\u{0}".split('|').list().map(it => Text(it))

type Piece = Int where 0 <= it < pieces.size
type Pieces = List<Piece> where 1 <= it.size <= 5

test "every test that can be added opens under its own name, and again after a reload" (
  built: [Pieces; 6],
  any_name: TestName,
) with test_tabs {
  set_time_limit(5m)
  play(() => {
    (alder, admin) = (admitted_lab("Alder"), signed_in("admin"))
    names = built.filter_map(it => TestName.of(it.map(i => copy pieces[i]).join(""))) + [any_name]
    standard = admin.send(Server.catalog.names())
    for name in names {
      admin.send(Server.catalog.add(name)) catch error {
        expect error.message == "That test is already on the list."
      }
    }

    // Its daily samples tell each test from the others, even if their names look the same.
    added = admin.send(Server.catalog.names()).filter(name => not standard.has(name))
    for i, name in added { list_test(alder, name, i, 0) }
    tab = alder.staff.open_tab("/")
    for row in 1..=added.size {
      cells = tab.texts(css("tbody tr:nth-child({row}) td"))
      tab.click(css("tbody tr:nth-child({row}) a"))
      for is_reloaded in [false, true] {
        if is_reloaded { tab.reload() }
        expect tab.texts(css("h1")) == [cells[0]]
        expect tab.has_text(css("hgroup"), "We run {cells[1]} a day")
      }

      tab.click("Our lab")
    }
  })
}
