// The proposals that are waiting for a lab, and the dialog in which it takes one up.
import calls { Seen }
import widgets/relative_time { RelativeTime }
import ../../share/wording { samples_a_day }
import ../../src/proposals { Proposed, WaitingProposal }
import ./lab_labels { UnstaffedMark }
import ./request_dialog { RequestDialog }

pub view WaitingProposals(waiting: [WaitingProposal], unstaffed: [Text]) {
  <section class="proposals">
    <hgroup>
      <h2>"Proposed by a coordinator"</h2>
      <p>"These would give us more cover if we closed. No lab is asked until we take one up."</p>
    </hgroup>
    <div class="cards">
      for proposal in waiting key proposal.listed.proposed.pairing {
        <ProposalCard proposal={proposal} unstaffed={unstaffed}/>
      }
    </div>
  </section>
}

view ProposalCard(proposal: WaitingProposal, unstaffed: [Text]) {
  live listed = proposal.listed
  live pairing = @listed.proposed.pairing
  live decision = calls.deciding_on(@listed.proposed)
  live subject = "the proposal to ask {@listed.backup} for {@pairing.test}"
  var is_asking = false

  <article class="card stack">
    <hgroup>
      <h3>
        "Ask " <a href="/labs/{@pairing.backup_id}">{@listed.backup}</a>
        " for {samples_a_day(@listed.proposed.total, @pairing.test)}"
      </h3>
      <p>
        "From {@listed.sender} · " <RelativeTime at={@listed.at} is_past={true}/>
        <UnstaffedMark lab_id={@pairing.backup_id} unstaffed={unstaffed}/>
      </p>
    </hgroup>
    if not @listed.note.is_blank() { <blockquote>{@listed.note}</blockquote> }
    if proposal.promised > 0 {
      <p class="muted">
        "That would replace the {proposal.promised.with_commas()} that they've promised us."
      </p>
    }
    <div class="row">
      <button class="primary" aria-label="Take up {@subject}" on.click={@is_asking = true}>
        "Take it up"
      </button>
      <button
        aria-label="Dismiss {@subject}"
        on.click={await Server.proposals.dismiss(@decision.seen)}
      >
        "Dismiss"
      </button>
    </div>
    if @is_asking {
      <TakeUpDialog proposal={proposal} seen={@decision.seen} on.close={@is_asking = false}/>
    }
  </article>
}

// Unlike AskDialog, this follows its number. If a coordinator replaces the proposal, the old one
// can no longer be taken up, so the form starts over with the new total. That isn't sent unread,
// since `seen` then stops the next press once.
view TakeUpDialog(proposal: WaitingProposal, seen: Seen<Proposed>, on.close) {
  live listed = proposal.listed

  <RequestDialog
    form_key={@listed.proposed.id}
    backup={@listed.backup}
    offered={@listed.proposed.total}
    most={proposal.most}
    on.send={
      backup = copy @listed.backup  // The proposal's card has gone by the time that this is saved.
      await Server.proposals.take_up(seen, value.samples, value.note)
      request_dialog.confirm_sent(backup)
    }
    on.close={on.close()}
  >
    <p>
      "This is an ordinary request for {@listed.proposed.pairing.test}. They won't see the coordinator's note."
    </p>
  </RequestDialog>
}
