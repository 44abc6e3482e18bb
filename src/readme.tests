// Follows the example in README.md, step by step.
import test_tabs { BrowserTab, css, open_tab }
import server/scenarios { wait }
import ./main { play }
import ./testing/account_helpers { join_by_form, sign_in_by_form }
import ./testing/trial_helpers { totals }

with scenarios

fn switch_to(tab: BrowserTab, name: Str) {
  tab.click("Sign out")
  sign_in_by_form(tab, name, "a-password")
}

fn register(tab: BrowserTab, name: Str, area: Str, daily: Int, spare: Int) {
  join_by_form(tab, name.lower_ascii())
  tab.type("Lab name", name)
  tab.type("Town", "{name}ton")
  tab.type("Area", area)
  tab.type("Emergency phone", "555-0100")
  tab.click("Register")
  tab.click("List a test")
  tab.type("Test", "Arsenic")
  tab.type("Daily samples", "{daily}")
  tab.type("Spare capacity", "{spare}")
  tab.click("Add the test")
}

test "the example goes from an empty server to two closed labs that count on one backup"
    with test_tabs {
  play(() => {
    tab = open_tab("/")
    register(tab, "Alder", "Lower Wend", 30, 0)
    tab.click("Sign out")
    register(tab, "Birch", "Lower Wend", 20, 0)
    tab.click("Sign out")
    register(tab, "Elm", "Uplands", 10, 40)

    switch_to(tab, "admin")
    for name in ["Alder", "Birch", "Elm"] {
      tab.click(css("nav a", showing: "Labs"))
      tab.click(name)
      tab.click("Admit to the network")
    }

    for (name, samples) in [("alder", "30"), ("birch", "20")] {
      switch_to(tab, name)
      tab.click("Arsenic")
      tab.click("Ask Elm")
      expect tab.value("Samples a day") == samples
      tab.click("Send request")
    }

    switch_to(tab, "elm")
    tab.click(css("nav a", showing: "Requests"))
    tab.click("Accept Alder's Arsenic")
    expect tab.is_visible(
      "We'd have promised 50 of our 40 spare, and be 10 short if those labs all closed at once."
    )
    wait(1s)  // A press straight after another would be taken for a double click.
    tab.click("Accept Birch's Arsenic")
    tab.click("Shared capacity")
    expect tab.texts(css(".overbooked li :is(a, .badge)")) == ["Elm", "10 over"]

    switch_to(tab, "admin")
    tab.click("Alder")
    expect totals(tab) == ["30", "30", "0"]
    tab.click("Birch")
    expect totals(tab) == ["50", "40", "10"]
    expect tab.texts(css(".gaps tbody tr")) == [
      "Arsenic Alder, Alderton Elm is overloaded. 6 of 30",
      "Arsenic Birch, Birchton Elm is overloaded. 4 of 20",
    ]
    expect tab.texts(css(".plan .outcome :is(p, li)")) == [
      "There's nothing to propose, so 10 would stay uncovered.",
      "Arsenic: no open lab has room for 10.",
    ]
  })
}
