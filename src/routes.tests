// What happens between people: two acting at once, a reply that's lost, a crash and a restart.
import calls { Edit, ExportCall, Seen }
import tasks
import test_tabs { becomes_true, css }
import server/scenarios { TestClient, kill, start, wait }
import ./account { signed_in }
import ./colleagues { colleague_at }
import ./labs { listed }
import ./listings { nitrate }
import ./main { play }
import ./requests { agree, asked, nitrate_lab, promised_by }
import ./rows { Figures }

with scenarios

// Sends the calls together, and returns which of them succeeded.
fn race<A: Owned, B: Owned>(
  one: TestClient,
  first: ExportCall<A>,
  other: TestClient,
  second: ExportCall<B>,
) -> List<Bool> {
  tasks
    .map_index(2, i => if i == 0 { one.post_call(first) } else { other.post_call(second) })
    .map(reply => reply.status() == 200)
}

test "if one colleague accepts while another lowers the capacity, just one of them succeeds" {
  play(() => {
    (alder, birch) = (nitrate_lab("Alder", 40, 0), nitrate_lab("Birch", 0, 30))
    (di, terms) = (colleague_at(birch, "di"), asked(alder, birch, 30))
    lowering = Edit.of(Figures { daily: 0, spare: 30 }, Figures { daily: 0, spare: 10 })
    simulate(only: [], () => {
      won = race(
        birch.staff,
        Server.requests.accept(Seen.of(terms)),
        di,
        Server.listings.update(nitrate, lowering),
      )
      ours = birch.staff.send(Server.planning.plan(nitrate)).ours
      expect won[0] != won[1]
      expect (ours.promised(), Int(ours.spare)) == if won[0] { (30, 30) } else { (0, 10) }
    })
  })
}

test "a request is either accepted or withdrawn, and never both" {
  play(() => {
    (alder, birch) = (nitrate_lab("Alder", 40, 0), nitrate_lab("Birch", 0, 30))
    terms = asked(alder, birch, 30)
    simulate(only: [], () => {
      won = race(
        birch.staff,
        Server.requests.accept(Seen.of(terms)),
        alder.staff,
        Server.requests.withdraw(Seen.of(terms.asked)),
      )
      expect won[0] != won[1] and promised_by(birch).is_empty() == won[1]
    })
  })
}

test "two colleagues can't overbook their lab without one of them seeing that" {
  play(() => {
    birch = nitrate_lab("Birch", 0, 30)
    di = colleague_at(birch, "di")
    (first, second) =
      (asked(nitrate_lab("Alder", 30, 0), birch, 30), asked(nitrate_lab("Cedar", 30, 0), birch, 30))
    simulate(only: [], () => {
      won = race(
        birch.staff,
        Server.requests.accept(Seen.of(first)),
        di,
        Server.requests.accept(Seen.of(second)),
      )
      expect won[0] != won[1] and promised_by(birch).size == 1
    })
  })
}

test "a lab that's removed while its request is being accepted is left with no promise" {
  play(() => {
    (alder, birch) = (nitrate_lab("Alder", 40, 0), nitrate_lab("Birch", 0, 30))
    (admin, terms, seen) = (signed_in("admin"), asked(alder, birch, 30), listed(alder))
    simulate(only: [], () => {
      won = race(
        birch.staff,
        Server.requests.accept(Seen.of(terms)),
        admin,
        Server.labs.remove(Seen.of(seen)),
      )
      expect won[1] and promised_by(birch).is_empty()
    })
  })
}

test "someone whose Accept arrives after a withdrawal is told so" with test_tabs {
  play(() => {
    (alder, birch) = (nitrate_lab("Alder", 40, 0), nitrate_lab("Birch", 0, 30))
    terms = asked(alder, birch, 30)
    tab = birch.staff.open_tab("/requests")
    tab.set_network(:late_request(2s))
    tab.click("Accept Alder's {nitrate}")
    alder.staff.send(Server.requests.withdraw(Seen.of(terms.asked)))
    expect becomes_true(10s, () => tab.is_visible("That request is no longer open."))
    expect promised_by(birch).is_empty()
  })
}

test "a request is accepted once, whatever the network does" with test_tabs {
  play(() => {
    (alder, birch) = (nitrate_lab("Alder", 40, 0), nitrate_lab("Birch", 0, 30))
    _ = asked(alder, birch, 30)
    tab = birch.staff.open_tab("/requests")
    tab.set_network(each(:lost_request(1), :lost_reply(1), :repeat(5s)))
    tab.click("Accept Alder's {nitrate}")
    wait(45s)
    expect promised_by(birch) == ["Alder 30"] and tab.count(css(".history li")) == 2
    expect not tab.is_visible("That request is no longer open.")
  })
}

test "a promise is saved whole and once, even if the server crashes or its disk fails" {
  play(() => {
    (alder, birch) = (nitrate_lab("Alder", 40, 0), nitrate_lab("Birch", 0, 30))
    accepting = Server.requests.accept(Seen.of(asked(alder, birch, 30)))
    same_call = birch.staff.with_header("idempotency-key", "first-promise")
    _ = simulate(() => same_call.post_call(accepting))
    same_call.send(accepting)
    expect promised_by(birch) == ["Alder 30"]
    expect alder.staff.send(Server.history.list(none)).entries.size == 2
  })
}

test "promises outlast a restart and a year, and a trial still counts them" {
  play(() => {
    (alder, birch) = (nitrate_lab("Alder", 40, 0), nitrate_lab("Birch", 0, 30))
    agree(alder, birch, 30)
    kill()
    wait(24h * 366)
    start([])
    trial = signed_in("admin").send(Server.trials.run([alder.id]))
    expect trial.tests[0].needs.map(need => (need.covered, need.uncovered)) == [(30, 10)]
  })
}
