import test_tabs { BrowserTab, becomes_true, css }
import server/scenarios
import ./main { play }
import ./promises
import ./testing/account_helpers { joined, signed_in }
import ./testing/lab_helpers {
  TestLab, admitted_lab, arsenic, ask_to_join, list_test, network_lab, nitrate, pfas,
}
import ./testing/promise_helpers { agree, seen_promise }
import ./testing/sample_regions { wend_valley }

with scenarios

test "shared capacity is listed with who counts on it, the most overbooked first" with test_tabs {
  play(() => {
    tab = wend_valley().ferry.staff.open_tab("/capacity")
    expect tab.texts(css(".overbooked .gauge small")) == [
      "120 promised of 70 spare, to Millbrook Water Works (60), Ferryton Utilities Lab (40), and Harbor District Lab (20)",
      "35 promised of 30 spare, to Millbrook Water Works (25) and Ferryton Utilities Lab (10)",
    ]
    expect tab.texts(css("main .badge")) == ["50 over", "5 over", "7 free"]
    expect tab.texts(css(".slice.marked"))
      == ["40 Ferryton Utilities Lab", "10 Ferryton Utilities Lab"]

    tab.click("Only what affects us")
    expect tab.texts(css("main .badge")) == ["50 over", "5 over"]
    tab.type("Test", nitrate)
    expect tab.texts(css("main .badge")) == ["5 over"]
  })
}

test "a new network has no shared capacity, and a newcomer can't ask" with test_tabs {
  play(() => {
    tab = signed_in("admin").open_tab("/capacity")
    expect tab.is_visible("No lab has promised more than it has to spare.")
    expect joined("di").send(Server.region.shared_capacity()) fails e and e.kind is :forbidden
  })
}

test "capacity that's exactly used up isn't overbooked" with test_tabs {
  play(() => {
    birch = network_lab("Birch", 0, 30)
    agree(network_lab("Alder", 10, 0), birch, 10)
    agree(network_lab("Cedar", 20, 0), birch, 20)
    tab = birch.staff.open_tab("/capacity")
    expect tab.count(css(".overbooked li")) == 0 and tab.texts(css(".roomy .badge")) == ["0 free"]
  })
}

// ## Filters

// Elm is 3,000 over for Arsenic, and has room for both of its promises for PFAS.
fn overbooked_elm() -> (TestLab, TestLab) {
  (alder, birch) = (network_lab("Alder", 4000, 0, arsenic), network_lab("Birch", 3000, 0, arsenic))
  elm = network_lab("Elm", 0, 4000, arsenic)
  list_test(elm, pfas, 0, 50)
  for (asker, samples) in [(copy alder, 4000), (birch, 3000)] {
    list_test(asker, pfas, 10, 0)
    agree(asker, elm, samples, arsenic)
    agree(asker, elm, 10, pfas)
  }

  (alder, elm)
}

fn overbooked(tab: BrowserTab) -> List<Text> { tab.texts(css(".overbooked li :is(a, .badge)")) }

test "a test that's chosen is still shown and named once none of its capacity is shared"
    with test_tabs {
  play(() => {
    ((alder, elm), tab) = (overbooked_elm(), signed_in("admin").open_tab("/capacity"))
    tab.type("Test", pfas)
    none_over = "Looking only at PFAS, no lab has promised more than it has to spare."
    expect tab.texts(css("main .empty")) == [none_over]

    alder.staff.send(Server.promises.end(seen_promise(alder, elm, 10, pfas)))
    expect becomes_true(15s, () => tab.count(css(".roomy li")) == 0)
    if each(false, true) { tab.reload() }
    expect tab.value("Test") == pfas
    expect tab.texts(css("main .empty"))
      == [none_over, "Looking only at PFAS, no other capacity is shared."]

    tab.type("Test", "Every test")
    expect overbooked(tab) == ["Elm", "3,000 over"]
  })
}

test "a link to what affects us is about its reader's lab, if they have one" with test_tabs {
  play(() => {
    elms = overbooked_elm().1.staff.open_tab("/capacity")
    elms.click("Only what affects us")
    expect overbooked(signed_in("admin").open_tab(elms.address())) == ["Elm", "3,000 over"]

    firs = admitted_lab("Fir").staff.open_tab(elms.address())
    expect firs.is_checked("Only what affects us")
    expect firs.texts(css("main .empty")) == [
      "Looking only at what affects Fir, no lab has promised more than it has to spare.",
      "Looking only at what affects Fir, no other capacity is shared.",
    ]
  })
}

type Reader = coordinator | coordinator_asking_to_join | alder | elm | fir

// What an address may have for its test, since one can be old, or typed by hand.
table Linked | text: Str  | means: Str {
  nothing    | ""         | ""
  blank      | " "        | ""
  arsenic    | "Arsenic"  | "Arsenic"
  respelled  | "arsenic " | "Arsenic"
  pfas       | "PFAS"     | "PFAS"
  not_listed | "Fluoride" | "Fluoride"
}

// What Alder and Birch have each been promised, out of 3 spare.
type UpToSpare = Int where 0 <= it <= 3
data Booking { alder: UpToSpare, birch: UpToSpare }
data Booked { backup: Text, test: Text, booking: Booking }

// The rows that the two lists should have, if they're about this test and this lab. "" means any.
fn model_lists(booked: [Booked], test: Str, lab: Str) -> [List<Text>; 2] {
  var over = List<Text>(), roomy = List<Text>()
  for it in booked {
    Booking { alder, birch } = it.booking
    is_within = (test == "" or test == it.test) and (lab is "" | "Alder" or lab == it.backup)
    if alder == 0 or birch == 0 or not is_within { continue }
    edit list = if alder + birch > 3 { over } else { roomy }
    list.push("{it.backup} {it.test}")
  }

  [over, roomy]
}

fn expect_lists(tab: BrowserTab, booked: [Booked], test: Str, lab: Str) {
  for i, rows in model_lists(booked, test, lab) {
    list = if i == 0 { ".overbooked" } else { ".roomy" }
    expect tab.texts(css("{list} li > :first-child")).sorted() == rows
    if rows.is_empty() {
      sentence = tab.texts(css("{list} .empty"))[0].lower_ascii()
      expect sentence.contains(test.lower_ascii()) and sentence.contains(lab.lower_ascii())
      expect sentence.contains("only") == (test != "" or lab != "")
    }
  }
}

test "shared capacity leaves a row out only for a filter that's shown, named and can be cleared" (
  bookings: [Booking; 4],
  reader: Reader,
  linked: Linked,
  only_ours: Bool,
) with test_tabs {
  set_time_limit(5m)
  play(() => {
    (alder, birch) = (network_lab("Alder", 3, 0, arsenic), network_lab("Birch", 3, 0, arsenic))
    (cedar, elm) = (network_lab("Cedar", 0, 3, arsenic), network_lab("Elm", 0, 3, arsenic))
    for lab in [copy alder, copy birch, copy cedar, copy elm] { list_test(lab, pfas, 3, 3) }
    var booked = List<Booked>()
    for i, booking in bookings {
      (name, backup) = if i < 2 { ("Cedar", copy cedar) } else { ("Elm", copy elm) }
      test = if i % 2 == 0 { arsenic } else { pfas }
      if booking.alder > 0 { agree(alder, backup, booking.alder, test) }
      if booking.birch > 0 { agree(birch, backup, booking.birch, test) }
      booked.push(Booked { backup: name, test, booking })
    }

    (client, own_lab) = match reader {
      :coordinator | :coordinator_asking_to_join => (signed_in("admin"), "")
      :alder => (alder.staff, "Alder")
      :elm => (elm.staff, "Elm")
      :fir => (admitted_lab("Fir").staff, "Fir")
    }

    if reader is :coordinator_asking_to_join { ask_to_join(client, elm) }

    tab = client.open_tab("/capacity?test={linked.text.percent_encode()}&only_ours={only_ours}")
    expect tab.value("Test") == linked.text
    expect tab.is_visible("Only what affects us") == (own_lab != "")
    lab = if only_ours { own_lab } else { "" }
    expect_lists(tab, booked, linked.means, lab)

    tab.type("Test", "Every test")
    expect_lists(tab, booked, "", lab)
    if lab != "" {
      expect tab.is_checked("Only what affects us")
      tab.click("Only what affects us")
      expect_lists(tab, booked, "", "")
    }
  })
}
