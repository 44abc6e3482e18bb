// A lab's open requests, both ways, the proposals that it's been sent, and what has happened
// before.
import calls
import widgets/dialog
import widgets/relative_time { RelativeTime }
import widgets/toasts
import ../../src/history
import ../../src/labs
import ../../src/proposals
import ../../src/requests { OpenRequest, Terms }
import ./history_list { History }
import ./layout { FormButtons, NoteField, Shell, UnstaffedMark }
import ./meters { LoadBar, Slice }
import ./proposal_cards { WaitingProposals }

view Requests(before: Text? = none) at "/requests" in Shell {
  live open = await Server.requests.open()
  live proposed = await Server.proposals.waiting()
  live past = await Server.history.list(before)
  live unstaffed = await Server.labs.unstaffed()
  live to_answer = @open.filter(request => request.is_ours_to_answer)
  live sent = @open.filter(request => not request.is_ours_to_answer)

  <title>"Requests"</title>
  <h1>"Requests"</h1>
  <section class="to-answer">
    <h2>"For us to answer"</h2>
    if @to_answer.is_empty() { <p class="muted">"No lab is waiting for our answer."</p> }
    <div class="cards">
      for request in @to_answer key request.terms.asked.id {
        <RequestToAnswer request={request} unstaffed={@unstaffed}/>
      }
    </div>
  </section>
  if not @proposed.is_empty() {
    <WaitingProposals waiting={@proposed} unstaffed={@unstaffed}/>
  }
  <section class="sent">
    <h2>"Waiting for a partner"</h2>
    if @sent.is_empty() {
      <p class="muted">"To ask for backup, open one of " <a href="/">"our tests"</a> "."</p>
    }
    <ul class="list">
      for request in @sent key request.terms.asked.id {
        <SentRequest request={request} unstaffed={@unstaffed}/>
      }
    </ul>
  </section>
  <History page={@past} is_first_page={before is none}/>
}

fn what_is_asked(request: OpenRequest) -> Text {
  asked = request.terms.asked
  "{asked.samples.with_noun("sample", "samples")} a day of {asked.pairing.test}"
}

view RequestToAnswer(request: OpenRequest, unstaffed: [Text]) {
  live terms = request.terms
  live decision = calls.deciding_on(@terms)
  live name = request.partner.name
  var is_declining = false

  action accept() {
    skip if running

    promised = "We now stand by for {@name}."
    await Server.requests.accept(@decision.seen)
    toasts.show(promised, kind: :success)
  }

  <article class="card stack">
    <hgroup>
      <h3>{what_is_asked(request)}</h3>
      <p>
        <a href="/labs/{request.partner.id}">{@name}</a>
        ", {request.partner.area} · "
        <RelativeTime at={request.at} is_past={true}/>
        <UnstaffedMark lab_id={request.partner.id} unstaffed={unstaffed}/>
      </p>
    </hgroup>
    if not request.note.is_blank() { <blockquote>{request.note}</blockquote> }
    <LoadBar spare={@terms.spare} slices={load_if_accepted(request)}/>
    <Consequence terms={@terms}/>
    if request.replaces > 0 {
      <p class="muted">"This would replace the {request.replaces} that we've promised them."</p>
    }
    <div class="row">
      if @terms.asked.samples <= @terms.spare {
        <button
          class="primary"
          aria-label="Accept {@name}'s {@terms.asked.pairing.test}"
          on.click={accept()}
        >
          "Accept"
        </button>
      }
      <button
        aria-label="Decline {@name}'s {@terms.asked.pairing.test}"
        on.click={@is_declining = true}
      >
        "Decline"
      </button>
    </div>
    if @is_declining {
      <DeclineDialog request={request} on.close={@is_declining = false}/>
    }
  </article>
}

fn load_if_accepted(request: OpenRequest) -> List<Slice> {
  earlier = Slice { name: "promised to others", samples: request.terms.promised_to_others }
  asked = Slice { name: "asked", samples: request.terms.asked.samples, is_marked: true }
  [earlier, asked].filter(slice => slice.samples > 0)
}

view Consequence(terms: Terms) {
  live total = terms.promised_to_others + terms.asked.samples
  live promised =
    "We'd have promised {@total.with_commas()} of our {terms.spare.with_commas()} spare"

  if terms.asked.samples > terms.spare {
    <div class="consequence danger">
      "We can't accept, since we now have only {terms.spare.with_commas()} to spare."
    </div>
  } else if @total > terms.spare {
    <div class="consequence warning">
      "{@promised}, and be {(@total - terms.spare).with_commas()} short if those labs all closed at once."
    </div>
  } else {
    <div class="consequence">"{@promised}."</div>
  }
}

view DeclineDialog(request: OpenRequest, on.close) {
  live decision = calls.deciding_on(request.terms.asked)

  <dialog.Dialog aria-label="Decline the request" on.close={on.close()}>
    <form
      key={request.terms.asked.id}
      on.submit={await Server.requests.decline(@decision.seen, form)}
    >
      <h2>"Decline {request.partner.name}'s request?"</h2>
      <p>"They asked for {what_is_asked(request)}. If you could take fewer, say how many."</p>
      <NoteField/>
      <FormButtons action="Decline the request" on.cancel={on.close()}/>
    </form>
  </dialog.Dialog>
}

view SentRequest(request: OpenRequest, unstaffed: [Text]) {
  live decision = calls.deciding_on(request.terms.asked)

  <li>
    <div>
      {what_is_asked(request)}
      <small>
        "Asked of {request.partner.name} · " <RelativeTime at={request.at} is_past={true}/>
        <UnstaffedMark lab_id={request.partner.id} unstaffed={unstaffed}/>
      </small>
    </div>
    <button
      class="ghost"
      aria-label="Withdraw {request.terms.asked.pairing.test} from {request.partner.name}"
      on.click={await Server.requests.withdraw(@decision.seen)}
    >
      "Withdraw"
    </button>
  </li>
}
