// The rules about proposals, which rules.stet runs on every change. That a proposal commits nobody
// follows from the rules there, which let only labs make requests and promises.
part of state

fn keep_proposal_rules(before: State, after: State, author: Author, edit tx: saved_state.Tx) {
  are_theirs = after.proposals.all_changes(before.proposals, (pairing, old_row, new_row) => {
    proposal = new_row else return true
    if proposal.answer is :waiting {
      author.is_coordinator and proposal.sender_id == author.id and old_row?.total != proposal.total
    } else {
      before.works_at(author.id, pairing.asker_id)
        and old_row == Proposal { ..proposal, answer: :waiting }
    }
  })

  kept_roles = tx.keeps_rule(
    "only a coordinator makes a proposal, and only the lab that would ask answers it",
    are_theirs,
  )
  proved require kept_roles

  are_asked = after.proposals.all_changes(before.proposals, (pairing, _, new_row) => {
    new_row?.answer != :taken_up
      or (before.asked_for(pairing) == 0 and after.asked_for(pairing) > 0)
  })

  kept_asking = tx.keeps_rule("a proposal is only taken up by making a request", are_asked)
  proved require kept_asking

  are_spared = after.proposals.all_changes(before.proposals, (pairing, _, new_row) => {
    new_row is not none or author.is_coordinator or not after.both_list(pairing)
  })

  kept_proposals = tx.keeps_rule(
    "only a coordinator deletes a proposal, unless one of its labs stops listing the test",
    are_spared,
  )
  proved require kept_proposals
}

fn proposals_are_between_partners(before: State, after: State) -> Bool {
  new_ones_are = after.proposals.all_changes(before.proposals, (pairing, old_row, _) => {
    old_row is not none or (after.may_pair(pairing) and after.both_list(pairing))
  })

  leavers_have_none = after.labs.all_changes(before.labs, (lab_id, _, _) => {
    has_left = before.is_in_network(lab_id) and not after.is_in_network(lab_id)
    not has_left or after.proposals_about(lab_id).is_empty()
  })

  dropped_tests_have_none = after.listings.all_changes(before.listings, (key, _, listing) => {
    listing is not none or after.proposals_about(key.0, test: key.1).is_empty()
  })

  new_ones_are and leavers_have_none and dropped_tests_have_none
}
