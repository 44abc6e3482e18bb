// A lab's open requests, both ways, the proposals that it's been sent, and what has happened
// before.
import calls
import widgets/relative_time { RelativeTime }
import ../../share/wording { samples_a_day }
import ../../src/history
import ../../src/labs
import ../../src/proposals
import ../../src/requests { OpenRequest }
import ./history_list { History }
import ./lab_labels { UnstaffedMark }
import ./layout { Shell }
import ./own_acceptances { own_acceptances }
import ./proposal_cards { WaitingProposals }
import ./request_card { RequestToAnswer }

view Requests(before: Text? = none) at "/requests" in Shell {
  live open = await Server.requests.open()
  live proposed = await Server.proposals.waiting()
  live past = await Server.history.list(before)
  live unstaffed = await Server.labs.unstaffed()
  live to_answer = @open.filter(request => request.is_ours_to_answer)
  live outgoing = @open.filter(request => not request.is_ours_to_answer)
  live own = own_acceptances(@to_answer)

  <title>"Requests"</title>
  <h1>"Requests"</h1>
  <section class="to-answer">
    <h2>"For us to answer"</h2>
    if @to_answer.is_empty() { <p class="muted">"No lab is waiting for our answer."</p> }
    <div class="cards">
      for request in @to_answer key request.terms.asked.id {
        <RequestToAnswer request={request} own={@own} unstaffed={@unstaffed}/>
      }
    </div>
  </section>
  if not @proposed.is_empty() {
    <WaitingProposals waiting={@proposed} unstaffed={@unstaffed}/>
  }
  <section class="sent">
    <h2>"Waiting for a partner"</h2>
    if @outgoing.is_empty() {
      <p class="muted">"To ask for backup, open one of " <a href="/">"our tests"</a> "."</p>
    }
    <ul class="list">
      for request in @outgoing key request.terms.asked.id {
        <OutgoingRequest request={request} unstaffed={@unstaffed}/>
      }
    </ul>
  </section>
  <History page={@past} is_first_page={before is none}/>
}

view OutgoingRequest(request: OpenRequest, unstaffed: [Text]) {
  live asked = request.terms.asked
  live decision = calls.deciding_on(@asked)

  <li>
    <div>
      {samples_a_day(@asked.samples, @asked.pairing.test)}
      <small>
        "Asked of {request.partner.name} · " <RelativeTime at={request.at} is_past={true}/>
        <UnstaffedMark lab_id={request.partner.id} unstaffed={unstaffed}/>
      </small>
    </div>
    <button
      class="ghost"
      aria-label="Withdraw {@asked.pairing.test} from {request.partner.name}"
      on.click={await Server.requests.withdraw(@decision.seen)}
    >
      "Withdraw"
    </button>
  </li>
}
