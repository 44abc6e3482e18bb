// The server crashes or restarts, or the network loses a call.
import calls { Seen }
import test_tabs { css }
import server/scenarios { kill, start, wait }
import ./history
import ./main { play }
import ./requests
import ./testing/account_helpers { signed_in }
import ./testing/lab_helpers { network_lab, nitrate }
import ./testing/promise_helpers { accepting_part, agree, asked, promised_by }
import ./testing/trial_helpers { proposed, send_plan, taking_up }
import ./trials

with scenarios

test "a proposal is taken up together with its request, even if the server crashes" {
  play(() => {
    (alder, birch) = (network_lab("Alder", 40, 0), network_lab("Birch", 0, 30))
    send_plan([alder])
    taking = taking_up(birch, 30)
    _ = simulate(() => alder.staff.post_call(taking))
    is_asked = not birch.staff.send(Server.requests.open()).is_empty()
    expect proposed() == ["Alder Birch 30 {if is_asked { "taken_up" } else { "waiting" }}"]
  })
}

test "a request is accepted once, whatever the network does" with test_tabs {
  play(() => {
    (alder, birch) = (network_lab("Alder", 40, 0), network_lab("Birch", 0, 30))
    _ = asked(alder, birch, 30)
    tab = birch.staff.open_tab("/requests")
    tab.set_network(each(:lost_request(1), :lost_reply(1), :repeat(5s)))
    tab.click("Accept Alder's {nitrate}")
    wait(45s)
    expect promised_by(birch) == ["Alder 30"] and tab.count(css(".history li")) == 2
    expect not tab.is_visible("That request is no longer open.")
  })
}

test "a promise is saved whole and once, even if the server crashes or its disk fails" {
  play(() => {
    (alder, birch) = (network_lab("Alder", 40, 0), network_lab("Birch", 0, 30))
    (terms, is_whole) = (asked(alder, birch, 30), each(true, false))
    accepting = if is_whole {
      Server.requests.accept(Seen.of(terms))
    } else {
      accepting_part(terms, 15)
    }

    same_call = birch.staff.with_header("idempotency-key", "first-promise")
    _ = simulate(() => same_call.post_call(accepting))
    same_call.send(accepting)
    expect promised_by(birch) == [if is_whole { "Alder 30" } else { "Alder 15" }]
    expect alder.staff.send(Server.history.list(none)).entries.size == 2
  })
}

test "promises outlast a restart and a year, and a trial still counts them" {
  play(() => {
    (alder, birch) = (network_lab("Alder", 40, 0), network_lab("Birch", 0, 30))
    agree(alder, birch, 30)
    kill()
    wait(24h * 366)
    start([])
    trial = signed_in("admin").send(Server.trials.run([alder.id]))
    expect trial.tests[0].needs.map(need => (need.covered, need.uncovered)) == [(30, 10)]
  })
}
