import test_tabs { BrowserTab, becomes_true, css, wait }
import server/scenarios
import ../share/network { Samples }
import ./main { play }
import ./requests
import ./testing/lab_helpers {
  TestLab, arsenic, coliform, list_test, network_lab, nitrate, nitrate_screen, remove_lab,
  set_figures, waiting_lab,
}
import ./testing/promise_helpers { agree, asking, newest_terms }
import ./testing/sample_regions { SixPartners, six_partners }

with scenarios

fn suggested(tab: BrowserTab) -> List<Text> { tab.texts(css(".suggestions li a")) }

// The widths at which a bar's parts are drawn, scaled so that they add up to `whole`.
fn proportions(tab: BrowserTab, selector: Str, whole: Int) -> List<Int> {
  widths = tab.bounding_boxes(css(selector)).map(box => box.width)
  widths.map(width => (width * F64(whole) / widths.sum()).round().to_int_clamped(0, whole))
}

test "partners are suggested by what they've promised for this test, and one is asked"
    with test_tabs {
  play(() => {
    (alder, birch) = (network_lab("Alder", 40, 0), network_lab("Birch", 20, 90, area: "Uplands"))
    (cedar, elm) = (network_lab("Cedar", 30, 25), network_lab("Elm", 0, 8, area: "lower wend"))
    agree(cedar, birch, 30)
    agree(birch, cedar, 10)
    for lab in [copy birch, copy elm] { list_test(lab, coliform, 50, 50) }
    agree(birch, elm, 50, coliform)
    list_test(waiting_lab("Fir"), nitrate, 0, 500)

    tab = alder.staff.open_tab(nitrate_screen)
    expect suggested(tab) == ["Elm", "Cedar", "Birch"]
    expect tab.texts(css(".suggestions .number"))
      == ["0 promised of 8 spare", "10 promised of 25 spare", "30 promised of 90 spare"]
    expect tab.count(css(".suggestions .badge", text: "Same area as us")) == 2

    tab.click("Ask Cedar")
    expect tab.value("Samples a day") == "15"
    tab.type("Samples a day", "26")
    tab.click("Send request")
    expect tab.is_visible("They only have 25 a day to spare.")
    tab.type("Samples a day", "25")
    tab.click("Send request")
    expect tab.is_visible("Asked") and not tab.is_visible("Ask Cedar")
    expect newest_terms(cedar).asked.samples == 25
  })
}

test "a test's screen splits its samples into firm, contested and unbacked" with test_tabs {
  play(() => {
    (alder, birch) = (network_lab("Alder", 50, 0), network_lab("Birch", 0, 40))
    agree(alder, birch, 30)
    agree(network_lab("Cedar", 20, 0), birch, 20)

    tab = alder.staff.open_tab(nitrate_screen)
    expect tab.texts(css(".cover dt + dd")) == ["24", "6", "20"]
    expect proportions(tab, ".cover .bar > span", 50) == [24, 6, 20]
    expect tab.texts(css(".suggestions .slice")) == ["30 Alder", "20 Cedar"]
    expect proportions(tab, ".suggestions .slice", 50) == [30, 20]
    expect proportions(tab, ".suggestions .rail > span", 50) == [40, 10]
  })
}

test "a lab that's waiting is suggested nobody" {
  play(() => {
    (_, fir) = (network_lab("Birch", 0, 40), waiting_lab("Fir"))
    list_test(fir, nitrate, 10, 0)
    expect fir.staff.send(Server.planning.plan(nitrate)).suggestions.is_empty()
  })
}

test "the overview adds up a lab's tests, and its page shows them to a partner" with test_tabs {
  play(() => {
    (alder, birch) = (network_lab("Alder", 50, 12), network_lab("Birch", 10, 40))
    cedar = network_lab("Cedar", 20, 0)
    list_test(alder, coliform, 7, 0)
    list_test(birch, coliform, 0, 9)
    agree(alder, birch, 30)
    agree(cedar, birch, 20)
    agree(alder, birch, 7, coliform)
    agree(birch, alder, 10)
    agree(cedar, alder, 5)

    ours = alder.staff.open_tab("/")
    expect ours.is_visible("If we closed, 57 samples a day would need another lab")
    expect ours.texts(css(".cover dt + dd")) == ["31", "6", "20"]
    expect ours.texts(css("tbody td")) == [
      coliform, "7", "All firm", "0", "0",
      nitrate, "50", "6 contested, 20 with no backup", "12", "3 over 15",
    ]

    wait(3h)
    expect cedar.staff.open_tab("/labs/{birch.id}").texts(css("tbody tr"))
      == ["{coliform} 0 9 7 3 hours ago", "{nitrate} 10 40 10 over 50 3 hours ago"]
  })
}

test "a partner is only marked as asked for our own request, and for that test" {
  play(() => {
    (alder, birch) = (network_lab("Alder", 9, 9), network_lab("Birch", 9, 9))
    for lab in [copy alder, copy birch] { list_test(lab, coliform, 9, 9) }
    alder.staff.send(asking(birch, 5, coliform))
    birch.staff.send(asking(alder, 5))
    expect not alder.staff.send(Server.planning.plan(nitrate)).suggestions[0].is_asked
    expect alder.staff.send(Server.planning.plan(coliform)).suggestions[0].is_asked
  })
}

test "five partners are suggested, until all are asked for" with test_tabs {
  play(() => {
    tab = six_partners().alder.staff.open_tab("/tests/Arsenic")
    expect suggested(tab) == ["Pine", "Oak", "Fir", "Elm", "Cedar"]
    tab.click("Show all 6")
    expect suggested(tab) == ["Pine", "Oak", "Fir", "Elm", "Cedar", "Birch"]
    expect not tab.is_visible("Show all 6")
  })
}

test "a lab with no daily samples has nothing to back up, and is suggested nobody" with test_tabs {
  play(() => {
    tab = six_partners().birch.staff.open_tab("/")
    expect tab.texts(css("tbody td")) == ["Arsenic", "0", "Nothing to back up", "10", "0"]
    tab.click("Arsenic")
    expect suggested(tab).is_empty()
    expect tab.is_visible("You have no daily samples, so there's nothing to back up.")
  })
}

test "a partner that has promised some is suggested last, and is asked for a new total"
    with test_tabs {
  play(() => {
    SixPartners { alder, elm, .. } = six_partners()
    agree(alder, elm, 10, arsenic)
    tab = alder.staff.open_tab("/tests/Arsenic")
    tab.click("Show all 6")
    expect suggested(tab) == ["Pine", "Oak", "Fir", "Cedar", "Birch", "Elm"]
    expect tab.texts(css(".suggestions li button"))
      == ["Ask", "Ask", "Ask", "Ask", "Ask", "Ask for more"]

    tab.click("Ask Elm")
    expect tab.value("Samples a day") == "30"
    expect tab.is_visible("They stand by for 10 of yours now. If they accept, this replaces that.")
  })
}

// ## The number in the Ask dialog

const note_field = "Note to them (optional)"

// Alder runs 50, and has opened the dialog to ask Elm, which has 40 spare.
fn asking_elm() -> (BrowserTab, TestLab, TestLab) {
  (alder, elm) = (network_lab("Alder", 50, 0, arsenic), network_lab("Elm", 0, 40, arsenic))
  tab = alder.staff.open_tab("/tests/Arsenic")
  tab.click("Ask Elm")
  expect tab.value("Samples a day") == "40"
  tab.type(note_field, "All 40, please")
  (tab, alder, elm)
}

test "the number to ask for stays when the partner promises another lab" with test_tabs {
  play(() => {
    (tab, _, elm) = asking_elm()
    agree(network_lab("Birch", 40, 0, arsenic), elm, 40, arsenic)
    expect becomes_true(15s, () => tab.texts(css("dialog .slice")) == ["40 Birch"])
    expect tab.value("Samples a day") == "40"
    tab.click("Send request")
    expect newest_terms(elm).asked.samples == 40
  })
}

test "a number that no longer fits is refused, and opening the dialog again suggests another"
    with test_tabs {
  play(() => {
    (tab, _, elm) = asking_elm()
    set_figures(elm, 0, 30, arsenic)
    expect becomes_true(15s, () => tab.is_visible("You can ask them for up to 30."))
    expect tab.value("Samples a day") == "40"
    tab.click("Send request")
    expect tab.is_visible("They only have 30 a day to spare.")
    expect tab.value(note_field) == "All 40, please"
    expect elm.staff.send(Server.requests.open()).is_empty()

    tab.click("Cancel")
    tab.click("Ask Elm")
    expect tab.value("Samples a day") == "30"
  })
}

test "the dialog stays, with its number, when the partner is no longer suggested" with test_tabs {
  play(() => {
    (tab, alder, elm) = asking_elm()
    (spare, reason) = match each("spare", "daily", "removed") {
      "spare" => {
        set_figures(elm, 0, 0, arsenic)
        (0, "They only have 0 a day to spare.")
      }
      "daily" => {
        set_figures(alder, 0, 0, arsenic)
        (40, "Your lab only runs 0 a day.")
      }
      else => {
        remove_lab(elm)
        (0, "There's no such lab in the network.")
      }
    }

    expect becomes_true(15s, () => tab.is_visible("You can ask them for up to 0."))
    expect tab.is_visible("Arsenic: 0 promised of {spare} spare")
    tab.click("Send request")
    expect tab.is_visible(reason)
    expect tab.value("Samples a day") == "40" and tab.value(note_field) == "All 40, please"
  })
}

table Figure | samples: Samples {
  nothing    | 0
  thirty     | 30
  forty      | 40
  sixty      | 60
}

// What can happen while the dialog is open.
type Meanwhile = spare(Figure) | daily(Figure) | promise_to_birch(Figure) | typing(Figure)
type Meanwhiles = List<Meanwhile> where it.size <= 6

test "a request is for the number that was read or typed, whatever happens meanwhile" (
  events: Meanwhiles,
) with test_tabs {
  set_time_limit(5m)
  play(() => {
    ((tab, alder, elm), birch) = (asking_elm(), network_lab("Birch", 60, 0, arsenic))
    var number = 40, daily = 50, spare = 40, promised = 0
    for event in events {
      match event {
        :spare(it) if it.samples >= promised => {
          spare = it.samples
          set_figures(elm, 0, it.samples, arsenic)
        }
        :daily(it) => {
          daily = it.samples
          set_figures(alder, it.samples, 0, arsenic)
        }
        :promise_to_birch(it) if promised < it.samples <= spare => {
          promised = it.samples
          agree(birch, elm, it.samples, arsenic)
        }
        :typing(it) => {
          number = it.samples
          tab.type("Samples a day", "{number}")
        }
        else => continue
      }

      wait(3s)
      expect tab.is_visible("Arsenic: {promised} promised of {spare} spare")
      expect tab.is_visible("You can ask them for up to {min(daily, spare)}.")
      expect tab.value("Samples a day") == "{number}"
    }

    tab.click("Send request")
    sent = elm.staff.send(Server.requests.open()).map(it => "{it.terms.asked.samples}: {it.note}")
    if 1 <= number <= min(daily, spare) {
      expect sent == ["{number}: All 40, please"]
    } else {
      expect sent.is_empty() and tab.count(css("dialog .field-error")) == 1
      expect tab.value(note_field) == "All 40, please"
    }
  })
}
