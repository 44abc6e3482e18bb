import test_tabs { BrowserTab, becomes_true, css, open_tab }
import unicode
import server/scenarios { anonymous }
import ./catalog
import ./colleagues
import ./drills
import ./main { play }
import ./requests
import ./testing/account_helpers { disable, join_by_form, joined, refusal, signed_in }
import ./testing/lab_helpers {
  admitted_lab, admitting, details_of, listed, network_lab, remove_lab, removing, waiting_lab,
}
import ./testing/promise_helpers { agree, asking, promised_by }

with scenarios

test "a newcomer registers a lab, which then waits to be admitted" with test_tabs {
  play(() => {
    (_, tab) = (admitted_lab("Birch"), open_tab("/"))
    join_by_form(tab, "ann")
    tab.type("Lab name", " ")
    tab.type("Town", "Alder")
    tab.type("Area", "low")
    tab.click(css("[role=option]", text: "Lower Wend"))
    tab.type("Emergency phone", "555-0100")
    tab.click("Register")
    expect tab.is_visible("Enter a name of up to 100 characters.")

    tab.type("Lab name", "Alder Water Lab")
    tab.click("Register")
    expect tab.texts(css("h1")) == ["Alder Water Lab"]
    expect tab.has_text(css(".alert"), "hasn't admitted your lab yet")
    tab.click("Details and staff")
    expect tab.is_visible("Alder, Lower Wend")
  })
}

test "a person registers one lab, and a visitor none" {
  play(() => {
    (ann, registering) = (joined("ann"), Server.labs.register(details_of("Alder")))
    _ = ann.send(registering)
    expect ann.send(registering) fails e and e.message.contains("You already belong to a lab")
    expect anonymous().send(registering) fails e and e.kind is :signed_out
  })
}

test "a coordinator admits a lab, which then sees the network" with test_tabs {
  play(() => {
    (_, birch) = (admitted_lab("Alder"), waiting_lab("Birch", "Uplands"))
    theirs = birch.staff.open_tab("/")
    expect not theirs.is_visible("Labs")

    office = signed_in("admin").open_tab("/labs")
    expect office.texts(css("tbody a")) == ["Alder"]
    expect office.texts(css(".outside-labs a")) == ["Birch"]
    expect office.texts(css("nav .count")) == ["1"]
    office.click("Birch")
    office.click("Admit to the network")

    expect becomes_true(15s, () => theirs.is_visible("Labs"))
    theirs.click("Labs")
    expect theirs.texts(css("tbody tr"))
      == ["Alder Alder Town Lower Wend 555-0100", "Birch Birch Town Uplands 555-0100"]
  })
}

test "a lab outside the network neither sees it nor is seen, and can't admit itself" {
  play(() => {
    (alder, birch) = (admitted_lab("Alder"), waiting_lab("Birch"))
    expect birch.staff.send(Server.labs.directory()) fails e and e.kind is :forbidden
    expect birch.staff.send(Server.labs.profile(alder.id)) fails e and e.kind is :not_found
    expect alder.staff.send(Server.labs.profile(birch.id)) fails e and e.kind is :not_found
    expect alder.staff.send(Server.labs.directory()).map(lab => lab.id) == [copy alder.id]

    admission = admitting(birch)
    for lab in [alder, birch] {
      expect lab.staff.send(admission) fails e and e.kind is :forbidden
    }
  })
}

test "a lab isn't admitted if it has changed its name since the coordinator looked" {
  play(() => {
    birch = waiting_lab("Birch")
    seen = listed(birch)
    _ = birch.staff.send(Server.labs.update(Edit.of(seen.details, details_of("State Lab"))))
    expect signed_in("admin").send(Server.labs.admit(Seen.of(seen))) fails e
      and e.code == "changed_elsewhere"
  })
}

test "a lab isn't admitted if nobody is left to answer for it" {
  play(() => {
    (birch, admin) = (waiting_lab("Birch"), signed_in("admin"))
    admission = admitting(birch)
    if each(true, false) {
      birch.staff.send(Server.colleagues.leave(birch.id))
    } else {
      disable("birch")
    }

    expect admin.send(admission) fails e and e.message.starts_with("Nobody who can sign in")
    expect admin.send(Server.labs.cards()).is_empty()
  })
}

test "no two labs in the network have the same name, however it's capitalized" with test_tabs {
  play(() => {
    (_, birch, twin) = (admitted_lab("Alder"), admitted_lab("Birch"), waiting_lab("Twin"))
    taken = "Another lab in the network already has that name."
    _ = twin.staff.send(Server.labs.update(Edit.of(details_of("Twin"), details_of("ALDER"))))
    expect signed_in("admin").send(admitting(twin)) fails e and e.message == taken

    tab = birch.staff.open_tab("/labs/{birch.id}")
    tab.click("Edit details")
    tab.type("Lab name", "alder")
    tab.click("Save")
    expect tab.is_visible(taken)
    tab.type("Lab name", "Birch Analytical")
    tab.click("Save")
    expect tab.texts(css("h1")) == ["Birch Analytical"]
  })
}

test "a coordinator begins at the trials, but can have a lab too" with test_tabs {
  play(() => {
    (_, tab) = (admitted_lab("Alder"), signed_in("admin").open_tab("/"))
    expect tab.address() == "/trial"
    tab.click("Your account")
    tab.click("Join a lab")
    tab.click("Ask to join Alder")
    expect tab.is_visible("You've asked to join Alder")
    tab.click("Take back my request")
    expect tab.address() == "/trial"
  })
}

test "removing a lab ends its promises both ways, and its partners are told" with test_tabs {
  play(() => {
    (alder, birch) = (network_lab("Alder", 40, 40), network_lab("Birch", 40, 40))
    cedar = network_lab("Cedar", 40, 40)
    agree(alder, birch, 30)
    agree(birch, cedar, 20)
    agree(alder, cedar, 10)
    cedar.staff.send(asking(birch, 5))
    expect alder.staff.send(removing(birch)) fails e and e.kind is :forbidden

    office = signed_in("admin").open_tab("/labs/{birch.id}")
    office.click("Remove from the network")
    office.click("Remove the lab")
    expect promised_by(birch).is_empty() and promised_by(cedar) == ["Alder 10"]
    expect cedar.staff.send(Server.requests.open()).is_empty()
    expect alder.staff.send(Server.history.list(none)).entries[0].summary
      == "The promise for Birch (removed) to take 30 samples a day of Nitrate and nitrite from Alder ended, since a coordinator removed one of them"
    expect birch.staff.send(Server.labs.directory()) fails e and e.kind is :forbidden
    expect refusal(alder.staff, asking(birch, 5)) == "There's no such lab in the network."

    office.click("Admit to the network")
    expect promised_by(birch).is_empty()
    agree(alder, birch, 30)
  })
}

test "a coordinator turns down a lab, which is told so" with test_tabs {
  play(() => {
    fir = waiting_lab("Fir")
    signed_in("admin").open_tab("/labs/{fir.id}").click("Turn down")
    expect fir.staff.open_tab("/").has_text(css(".alert"), "has turned your lab down")
  })
}

// What can be typed or pasted between two words, and look like one space on a screen.
type Gap = space | tab | line_break | no_break_space | zero_width_space | soft_hyphen
type Gaps = List<Gap> where it.size <= 4

table Gap.text(self) -> Str {
  :space            => " "
  :tab              => "\t"
  :line_break       => "\n"
  :no_break_space   => "\u{a0}"
  :zero_width_space => "\u{200b}"
  :soft_hyphen      => "\u{ad}"
}

test "names that look the same are the same, for labs, areas, tests and trials" (
  between: Gaps,
  after: Gaps,
) {
  set_time_limit(5m)
  play(() => {
    name: Text =
      "lower {between.map(gap => gap.text()).join("")}WEND{after.map(gap => gap.text()).join("")}"
    (alder, birch, admin) = (admitted_lab("Alder"), admitted_lab("Birch", name), signed_in("admin"))
    expect admin.send(Server.drills.risks()).areas.size == 1

    _ = alder.staff.send(Server.labs.update(Edit.of(details_of("Alder"), details_of("Lower Wend"))))
    renaming = Server.labs.update(Edit.of(listed(birch).details, details_of(name)))
    expect birch.staff.send(renaming) fails e and e.message.contains("already has that name")

    admin.send(Server.catalog.add("Lower Wend"))
    expect refusal(admin, Server.catalog.add(name)) == "That test is already on the list."

    admin.send(Server.drills.save([alder.id], "Lower Wend"))
    expect refusal(admin, Server.drills.save([alder.id], name))
      == "A saved trial already has that name."

    // Where the spaces fall still counts.
    admin.send(Server.catalog.add("Lowe rWend"))
  })
}

// ## The Area filter

// Opens the filter, whose choices each have an area's name and its number of labs.
fn area_choices(tab: BrowserTab) -> List<Text> {
  tab.click(css("button[popovertarget]", showing: "Area"))
  tab.texts(css("label:has([type=checkbox])"))
}

fn tick_area(tab: BrowserTab, choice: Str) { tab.click(css("label", text: choice)) }
fn labs_listed(tab: BrowserTab) -> List<Text> { tab.texts(css("tbody a")) }

test "an area is one choice, which lists all of its labs, however they've spelled it"
    with test_tabs {
  play(() => {
    (alder, birch) = (admitted_lab("Alder", "Lower Wend"), admitted_lab("Birch", "lower wend"))
    (cedar, elm) = (admitted_lab("Cedar", "Lower Wend "), admitted_lab("Elm", "Uplands"))
    tab = elm.staff.open_tab("/labs")
    expect area_choices(tab) == ["Lower Wend 3", "Uplands 1"]
    tick_area(tab, "Lower Wend 3")
    expect labs_listed(tab) == ["Alder", "Birch", "Cedar"]
    expect tab.texts(css("tbody td:nth-child(3)")) == ["Lower Wend", "lower wend", "Lower Wend"]
    expect listed(birch).details.area == "lower wend"
      and listed(cedar).details.area == "Lower Wend "

    // The area now goes by Birch's spelling, and is still ticked.
    remove_lab(alder)
    expect becomes_true(15s, () => labs_listed(tab) == ["Birch", "Cedar"])
    expect tab.texts(css("label:has(input:checked)")) == ["lower wend 2"]
  })
}

test "an area whose name shows nothing can be ticked too" with test_tabs {
  play(() => {
    (alder, _) = (admitted_lab("Alder"), admitted_lab("Birch", "\u{ad}"))
    tab = alder.staff.open_tab("/labs")
    expect area_choices(tab) == ["\u{ad} 1", "Lower Wend 1"]
    tick_area(tab, "\u{ad} 1")
    expect labs_listed(tab) == ["Birch"]
  })
}

// An area's name may have any punctuation, or nothing that shows.
table Basin  | words: Str {
  lower_wend | "Lower Wend"
  uplands    | "Uplands"
  punctuated | "Éa, 50%: a|b; c=d"
  invisible  | "\u{ad}"
}

data Spelling { basin: Basin, is_lower: Bool, before: Gaps, after: Gaps }

fn Spelling.text(self) -> Text {
  words: Text = if @is_lower { unicode.lower(@basin.words) } else { @basin.words }
  "{@before.map(gap => gap.text()).join("")}{words}{@after.map(gap => gap.text()).join("")}"
}

test "the Area filter has the trial screen's areas, and each lists the same labs" (
  spellings: [Spelling; 4],
) with test_tabs {
  set_time_limit(5m)
  play(() => {
    // These aren't in order, since an area goes by the spelling of its first lab by name.
    names = ["Cedar", "Alder", "Elm", "Birch"]
    for i, name in names { _ = admitted_lab(name, spellings[i].text()) }
    admin = signed_in("admin")
    (trial, tab) = (admin.open_tab("/trial"), admin.open_tab("/labs"))
    choices = area_choices(tab)
    expect choices.size == Set.of(spellings.map(it => it.basin)).size
    expect choices.size == trial.count(css(".picker h2"))
    for i, choice in choices {
      group = ".picker > :nth-child({i + 1})"
      labs = trial.texts(css("{group} label"))
      expect choice == "{trial.texts(css("{group} h2"))[0]} {labs.size}".trim()
      tick_area(tab, choice)
      expect labs_listed(tab) == labs
      tick_area(tab, choice)
    }
  })
}
