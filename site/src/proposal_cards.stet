// The proposals that are waiting for a lab, and the dialog in which it takes one up.
import calls { Seen }
import widgets/dialog
import widgets/relative_time { RelativeTime }
import widgets/toasts
import ../../share/wording { samples_a_day }
import ../../src/proposals { Proposed, WaitingProposal }
import ./lab_labels { UnstaffedMark }
import ./layout { FormButtons, HintedField, NoteField }

pub view WaitingProposals(waiting: [WaitingProposal], unstaffed: [Text]) {
  <section class="proposals">
    <hgroup>
      <h2>"Proposed by a coordinator"</h2>
      <p>"These would give us more cover if we closed. No lab is asked until we take one up."</p>
    </hgroup>
    <div class="cards">
      for proposal in waiting key proposal.listed.proposed.pairing {
        <ProposalCard proposal={proposal} unstaffed={unstaffed}/>
      }
    </div>
  </section>
}

view ProposalCard(proposal: WaitingProposal, unstaffed: [Text]) {
  live listed = proposal.listed
  live pairing = @listed.proposed.pairing
  live decision = calls.deciding_on(@listed.proposed)
  live subject = "the proposal to ask {@listed.backup} for {@pairing.test}"
  var is_asking = false

  <article class="card stack">
    <hgroup>
      <h3>
        "Ask " <a href="/labs/{@pairing.backup_id}">{@listed.backup}</a>
        " for {samples_a_day(@listed.proposed.total, @pairing.test)}"
      </h3>
      <p>
        "From {@listed.sender} · " <RelativeTime at={@listed.at} is_past={true}/>
        <UnstaffedMark lab_id={@pairing.backup_id} unstaffed={unstaffed}/>
      </p>
    </hgroup>
    if not @listed.note.is_blank() { <blockquote>{@listed.note}</blockquote> }
    if proposal.promised > 0 {
      <p class="muted">
        "That would replace the {proposal.promised.with_commas()} that they've promised us."
      </p>
    }
    <div class="row">
      <button class="primary" aria-label="Take up {@subject}" on.click={@is_asking = true}>
        "Take it up"
      </button>
      <button
        aria-label="Dismiss {@subject}"
        on.click={await Server.proposals.dismiss(@decision.seen)}
      >
        "Dismiss"
      </button>
    </div>
    if @is_asking {
      <TakeUpDialog proposal={proposal} seen={@decision.seen} on.close={@is_asking = false}/>
    }
  </article>
}

view TakeUpDialog(proposal: WaitingProposal, seen: Seen<Proposed>, on.close) {
  live listed = proposal.listed

  <dialog.Dialog aria-label="Ask for backup" on.close={on.close()}>
    <form
      key={@listed.proposed.id}
      on.submit={
        sent = "Your request has gone to {@listed.backup}."
        await Server.proposals.take_up(seen, form)
        toasts.show(sent, kind: :success)
      }
    >
      <h2>"Ask {@listed.backup} to stand by"</h2>
      <p>
        "This is an ordinary request for {@listed.proposed.pairing.test}. They won't see the coordinator's note."
      </p>
      <HintedField
        label="Samples a day"
        hint="You can ask them for up to {proposal.most.with_commas()}."
        name="samples"
        inputmode="numeric"
        value="{@listed.proposed.total}"
        required
      />
      <NoteField/>
      <FormButtons action="Send request" on.cancel={on.close()}/>
    </form>
  </dialog.Dialog>
}
