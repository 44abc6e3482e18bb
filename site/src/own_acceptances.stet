// Accepts requests on the Requests screen, so that someone's own acceptance never stops their next.
//
// An Accept is stopped once if its card's terms have changed. But those include what the lab has
// promised to others, and each acceptance adds to that on the other cards for its test. Terms are
// checked twice, so both checks leave out what was accepted here. Say that Elm has promised
// nothing, accepts Alder's 20, and then presses Accept on Birch's card.
// - The page checks the card against how it first looked. It now has 20 promised to others, and
//   `terms_without_ours` makes that 0 again.
// - The server checks that 0 against what's saved, which is 20. So `accept` also sends 20 as
//   `accepted_here`, and `check_terms` in src/requests.stet leaves that out too.
// Neither leaves out what anyone else has changed, so that still stops the press.
import calls { Seen }
import widgets/toasts
import ../../src/requests { Asked, OpenRequest, Terms }
import ../../src/rows { Note, SomeSamples }

// What's entered in place of accepting all of a request.
pub data Part { samples: SomeSamples, note: Note }

// `adds` is less than the new promise if that replaces another.
data Acceptance { asked: Asked, adds: Int }

// How much these add to what one request's card has as promised to others.
fn added_for_others(acceptances: [Acceptance], asked: Asked) -> Int {
  acceptances
    .filter(it => it.asked.pairing.test == asked.pairing.test and it.asked.pairing != asked.pairing)
    .sum(it => it.adds)
}

pub helper own_acceptances(open: [OpenRequest]) {
  // These have been saved, or are on their way.
  var accepted = List<Acceptance>()

  // The cards' figures include an acceptance from the moment that its own card goes.
  live in_the_figures =
    @accepted.filter(it => open.all(request => request.terms.asked.id != it.asked.id))

  pub fn terms_without_ours(terms: Terms) -> Terms {
    ours = added_for_others(@in_the_figures, terms.asked)
    Terms { ..terms, promised_to_others: terms.promised_to_others - ours }
  }

  // `seen` is from deciding on `terms_without_ours`. With no `part`, this accepts all.
  pub fn accept(request: OpenRequest, seen: Seen<Terms>, part: Part?) {
    (asked, confirmation) = (request.terms.asked, "We now stand by for {request.partner.name}.")
    acceptance = Acceptance { asked, adds: (part?.samples else asked.samples) - request.replaces }

    // A tab's saves arrive in order, so by then the server will have those that are on their way.
    accepted_here = added_for_others(@accepted, asked)
    @accepted.push(acceptance)
    await save(seen, part, accepted_here) catch error {
      _ = @accepted.remove(@accepted.find(acceptance) else panic("it was added above"))
      fail error
    }

    toasts.show(confirmation, kind: :success)
  }
}

fn save(seen: Seen<Terms>, part: Part?, accepted_here: Int) {
  match part {
    none => await Server.requests.accept(seen, accepted_here)
    some(it) => await Server.requests.accept_part(seen, it.samples, it.note, accepted_here)
  }
}
