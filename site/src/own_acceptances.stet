// What a person has accepted on the Requests screen, which mustn't stop their next answer.
//
// Accepting a request adds to what the other cards for its test show as promised to others, and
// calls.deciding_on would take that for someone else's change. So a card decides on its terms less
// what was accepted here, which only someone else can change, even in the middle of a save.
import calls { CallError }
import ../../src/requests { Asked, OpenRequest, Terms }

// `adds` is less than the new promise if that replaces another.
data Acceptance { asked: Asked, adds: Int }

fn added_for_others(acceptances: [Acceptance], asked: Asked) -> Int {
  acceptances
    .filter(it => it.asked.pairing.test == asked.pairing.test and it.asked.pairing != asked.pairing)
    .sum(it => it.adds)
}

pub helper own_acceptances(open: [OpenRequest]) {
  // These have been saved, or are on their way.
  var sent = List<Acceptance>()

  // An acceptance is in the cards' figures from the moment that its own card goes.
  live shown = @sent.filter(it => open.all(request => request.terms.asked.id != it.asked.id))

  pub fn subtracted_from(terms: Terms) -> Terms {
    added = added_for_others(@shown, terms.asked)
    Terms { ..terms, promised_to_others: terms.promised_to_others - added }
  }

  // `save` is given what to send as `accepted_here`. A tab's saves arrive in order, so that
  // includes those which are still on their way.
  pub fn accept(request: OpenRequest, samples: Int, save: fn(Int) fails CallError) {
    acceptance = Acceptance { asked: request.terms.asked, adds: samples - request.replaces }
    @sent.push(acceptance)
    await save(added_for_others(@sent, acceptance.asked)) catch error {
      _ = @sent.remove(@sent.find(acceptance) else panic("it was added above"))
      fail error
    }
  }
}
