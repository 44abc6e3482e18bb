// The partners that a lab could ask, and the dialog in which it asks one.
import ../../share/matching
import ../../share/network { Capacity }
import ../../src/listings
import ../../src/planning { OurTest, Suggestion }
import ../../src/requests
import ./lab_labels { PartnerName }
import ./meters { LoadBar, PromisedOfSpare }
import ./request_dialog { RequestDialog }

const first_shown = 5

pub view Suggestions(our_test: OurTest) {
  var shows_all = false
  var asking: Capacity? = none
  live shown = if @shows_all { our_test.suggestions.size } else { first_shown }

  <section class="suggestions">
    <hgroup>
      <h2>"Suggested partners"</h2>
      <p>"Those with the least capacity already promised come first."</p>
    </hgroup>
    if our_test.suggestions.is_empty() { <p class="empty">{why_none(our_test)}</p> }
    <ul class="list partners">
      for i, suggestion in our_test.suggestions if i < @shown key suggestion.partner.lab.id {
        <SuggestionRow
          suggestion={suggestion}
          ours={our_test.ours}
          on.ask={@asking = suggestion.partner}
        />
      }
    </ul>
    if our_test.suggestions.size > @shown {
      <div>
        <button class="link" on.click={@shows_all = true}>
          "Show all {our_test.suggestions.size}"
        </button>
      </div>
    }
  </section>
  if @asking is some(chosen) {
    <AskDialog our_test={our_test} chosen={chosen} on.close={@asking = none}/>
  }
}

fn why_none(our_test: OurTest) -> Str {
  if not our_test.is_in_network {
    return "You'll see partners here once your lab is in the network."
  }

  if our_test.ours.daily == 0 {
    return "You have no daily samples, so there's nothing to back up."
  }

  "No other lab has more spare capacity to offer you for this test."
}

view SuggestionRow(suggestion: Suggestion, ours: Capacity, on.ask) {
  live partner = suggestion.partner

  <li>
    <PartnerName partner={@partner} ours={ours}/>
    <div class="gauge">
      <LoadBar spare={@partner.spare} slices={meters.slices_of(@partner, ours.lab.id)}/>
      <small><PromisedOfSpare promised={@partner.promised()} spare={@partner.spare}/></small>
    </div>
    if suggestion.is_asked {
      <a class="button ghost" href="/requests">"Asked"</a>
    } else {
      <button aria-label="Ask {@partner.lab.name}" on.click={on.ask()}>
        if @partner.promised_to(ours.lab.id) > 0 { "Ask for more" } else { "Ask" }
      </button>
    }
  </li>
}

// What would fill the gap in our cover, within what the partner hasn't promised yet. If there's no
// gap or no such room, this is the least that can be asked for.
fn usual_request(our_test: OurTest, partner: Capacity) -> Int {
  (gap, unpromised) =
    (our_test.ours.daily - our_test.cover.firm, partner.spare - partner.promised())
  total = partner.promised_to(our_test.ours.lab.id) + max(1, min(gap, unpromised))
  min(total, matching.largest_promise(partner.spare, our_test.ours.daily))
}

// `chosen` is the partner as it was when the dialog opened.
view AskDialog(our_test: OurTest, chosen: Capacity, on.close) {
  // Unlike TakeUpDialog, this holds its number. It's only a suggestion, and no change to the
  // figures stops a request being sent, so if it followed them someone could send one that they
  // hadn't read.
  var suggested = usual_request(our_test, chosen)

  // The dialog stays if the partner is no longer suggested, so its figures then come from its own
  // list of tests. Once it has dropped the test or left the network, it has nothing to spare.
  live their_tests = Server.listings.at_lab(chosen.lab.id)
  live partner = our_test.suggestions.first_where(it => it.partner.lab.id == chosen.lab.id)?.partner
    else (@their_tests else []).first_where(it => it.test == chosen.test)
    else Capacity { ..chosen, spare: 0, promises: [] }

  live current = @partner.promised_to(our_test.ours.lab.id)

  <RequestDialog
    form_key={@partner.lab.id}
    backup={@partner.lab.name}
    offered={@suggested}
    most={matching.largest_promise(@partner.spare, our_test.ours.daily)}
    on.send={
      await Server.requests.ask(@partner.lab.id, @partner.test, value.samples, value.note)
      request_dialog.confirm_sent(@partner.lab.name)
      on.close()
    }
    on.close={on.close()}
  >
    <div class="gauge">
      <LoadBar spare={@partner.spare} slices={meters.slices_of(@partner, our_test.ours.lab.id)}/>
      <small>
        "{@partner.test}: "
        <PromisedOfSpare promised={@partner.promised()} spare={@partner.spare}/>
      </small>
    </div>
    if @current > 0 {
      <p>"They stand by for {@current} of yours now. If they accept, this replaces that."</p>
    }
  </RequestDialog>
}
