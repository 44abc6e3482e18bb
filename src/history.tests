import calls { Edit, Seen }
import test_tabs { css }
import server/scenarios { TestClient }
import ./labs
import ./main { play }
import ./promises
import ./requests
import ./testing/account_helpers { signed_in }
import ./testing/lab_helpers {
  TestLab, admitting, arsenic, details_of, listed, network_lab, nitrate, remove_lab, removing,
}
import ./testing/promise_helpers { agree, asked, newest_terms, seen_promise }
import ./testing/sample_regions { SixPartners, six_partners }

with scenarios

fn entries(lab: TestLab) -> List<Entry> { lab.staff.send(Server.history.list(none)).entries }

test "both labs have every step, newest first, and a third lab has none" {
  play(() => {
    (alder, birch) = (network_lab("Alder", 40, 0), network_lab("Birch", 0, 30))
    alder.staff.send(Server.requests.ask(birch.id, nitrate, 30, "We can drive them over."))
    expect birch.staff.send(Server.requests.open())[0].note == "We can drive them over."
    birch.staff.send(Server.requests.decline(Seen.of(newest_terms(birch).asked), "Too many."))
    alder.staff.send(Server.requests.withdraw(Seen.of(asked(alder, birch, 1).asked)))
    agree(alder, birch, 20)
    birch.staff.send(Server.promises.reduce(seen_promise(alder, birch, 20), 15))
    alder.staff.send(Server.promises.end(seen_promise(alder, birch, 15), "We've found another."))

    expect entries(alder).map(entry => "{entry.person}: {entry.summary}. {entry.note}") == [
      "alder: Alder ended Birch's promise of 15 samples a day of Nitrate and nitrite. We've found another.",
      "birch: Birch reduced its promise to Alder to 15 samples a day of Nitrate and nitrite. ",
      "birch: Birch promised Alder 20 samples a day of Nitrate and nitrite. ",
      "alder: Alder asked Birch to stand by for 20 samples a day of Nitrate and nitrite. ",
      "alder: Alder withdrew its request to Birch for 1 sample a day of Nitrate and nitrite. ",
      "alder: Alder asked Birch to stand by for 1 sample a day of Nitrate and nitrite. ",
      "birch: Birch declined to stand by for Alder, for 30 samples a day of Nitrate and nitrite. Too many.",
      "alder: Alder asked Birch to stand by for 30 samples a day of Nitrate and nitrite. We can drive them over.",
    ]
    expect entries(birch) == entries(alder) and entries(network_lab("Cedar", 1, 1)).is_empty()
  })
}

test "the second page of history starts where the first one ends" {
  play(() => {
    (alder, birch) = (network_lab("Alder", 40, 0), network_lab("Birch", 0, 30))
    for samples in 1..=11 { agree(alder, birch, samples) }
    first = alder.staff.send(Server.history.list(none))
    second = alder.staff.send(Server.history.list(first.next))
    expect first.entries.size == 20 and first.entries[19].summary.contains("for 2 samples")
    expect second.entries.size == 2 and second.next is none
    expect second.entries[0].summary.contains("promised Alder 1 sample ")
  })
}

test "the Requests screen shows 20 entries, and has links to the older and the newest"
    with test_tabs {
  play(() => {
    SixPartners { alder, elm, .. } = six_partners()
    for samples in 10..=20 { agree(alder, elm, samples, arsenic) }
    (tab, summaries) = (alder.staff.open_tab("/requests"), css(".history li p"))
    newest = tab.texts(summaries)
    expect newest.size == 20 and newest[0] == "Elm promised Alder 20 samples a day of Arsenic"

    tab.click("Older")
    expect tab.texts(summaries) == [
      "Elm promised Alder 10 samples a day of Arsenic",
      "Alder asked Elm to stand by for 10 samples a day of Arsenic",
    ]
    tab.click("Newest")
    expect tab.texts(summaries) == newest
  })
}

test "a removed lab that takes another's name can't pin its own steps on that lab" {
  play(() => {
    (alder, birch) = (network_lab("Alder", 40, 0), network_lab("Birch", 0, 30))
    _ = network_lab("Cedar", 0, 30)
    agree(alder, birch, 30)
    remove_lab(birch)
    _ = birch.staff.send(Server.labs.update(Edit.of(details_of("Birch"), details_of("Cedar"))))
    expect entries(alder)[1].summary
      == "Cedar (removed) promised Alder 30 samples a day of Nitrate and nitrite"
  })
}

// One of two labs takes a name, or is removed or admitted. The server may refuse that.
type Upset = rename_to_birch | rename_to_cedar | rename_to_elm | remove | admit
type Upsets = List<(Bool, Upset)> where it.size <= 5

fn try_upset(admin: TestClient, lab: TestLab, upset: Upset) {
  _ = match upset {
    :remove => admin.post_call(removing(lab))
    :admit => admin.post_call(admitting(lab))
    else => {
      renamed = details_of(upset.name.replace("rename_to_", ""))
      lab.staff.post_call(Server.labs.update(Edit.of(listed(lab).details, renamed)))
    }
  }
}

test "an entry that names a lab in the network means that lab" (upsets: Upsets) {
  set_time_limit(5m)
  play(() => {
    (alder, birch) = (network_lab("alder", 40, 0), network_lab("birch", 0, 30))
    (cedar, admin) = (network_lab("cedar", 0, 30), signed_in("admin"))
    agree(alder, birch, 30)
    agree(alder, cedar, 20)
    for (is_birch, upset) in upsets {
      try_upset(admin, if is_birch { birch } else { cedar }, upset)
      summaries = entries(alder).map(entry => copy entry.summary)
      for card in admin.send(Server.labs.cards()) {
        for (backup_id, samples) in [(copy birch.id, 30), (copy cedar.id, 20)] {
          said = "{card.name} promised alder {samples} samples a day of {nitrate}"
          expect summaries.has(said) == (card.id == backup_id)
        }
      }
    }
  })
}
