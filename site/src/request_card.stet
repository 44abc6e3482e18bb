// The card on which a lab sees what a request would commit it to, and answers it.
import calls
import widgets/dialog
import widgets/relative_time { RelativeTime }
import ../../share/wording { samples_a_day }
import ../../src/requests { OpenRequest }
import ../../src/rows { SomeSamples }
import ./lab_labels { UnstaffedMark }
import ./layout { FormButtons, HintedField, NoteField }
import ./meters { LoadBar, Slice }
import ./own_acceptances { Part, own_acceptances }

pub view RequestToAnswer(request: OpenRequest, own: own_acceptances, unstaffed: [Text]) {
  live terms = request.terms
  live decision = calls.deciding_on(own.terms_without_ours(@terms))
  live name = request.partner.name
  var is_declining = false
  var is_entering_part = false
  var typed: SomeSamples? = none

  // The total that the bar and the sentence are about. It's none while what's typed isn't one.
  live samples: SomeSamples? = if not @is_entering_part {
    @terms.asked.samples
  } else if @typed is some(typed) and request.replaces < typed <= @terms.asked.samples {
    typed
  } else {
    none
  }

  action accept_all() {
    skip if running

    await own.accept(request, @decision.seen, none)
  }

  fn cancel_part() {
    @is_entering_part = false
    @typed = none
    Window.focus("part-{@terms.asked.id}")
  }

  <article class="card stack">
    <hgroup>
      <h3>{samples_a_day(@terms.asked.samples, @terms.asked.pairing.test)}</h3>
      <p>
        <a href="/labs/{request.partner.id}">{@name}</a>
        ", {request.partner.area} · "
        <RelativeTime at={request.at} is_past={true}/>
        <UnstaffedMark lab_id={request.partner.id} unstaffed={unstaffed}/>
      </p>
    </hgroup>
    if not request.note.is_blank() { <blockquote>{request.note}</blockquote> }
    <LoadBar spare={@terms.spare} slices={load_if_accepted(request, @samples)}/>
    <Consequence request={request} samples={@samples}/>
    if request.replaces > 0 {
      <p class="muted">"This would replace the {request.replaces} that we've promised them."</p>
    }
    if @is_entering_part {
      <PartForm
        request={request}
        typed={edit @typed}
        on.accept={await own.accept(request, @decision.seen, value)}
        on.cancel={cancel_part()}
      />
      return
    }
    <div class="row">
      if @terms.asked.samples <= @terms.spare {
        <button
          class="primary"
          aria-label="Accept {@name}'s {@terms.asked.pairing.test}"
          on.click={accept_all()}
        >
          "Accept"
        </button>
      }
      if request.replaces < @terms.spare {
        <button
          id="part-{@terms.asked.id}"
          aria-label="Accept part of {@name}'s {@terms.asked.pairing.test}"
          on.click={@is_entering_part = true}
        >
          "Accept part"
        </button>
      }
      <button
        aria-label="Decline {@name}'s {@terms.asked.pairing.test}"
        on.click={@is_declining = true}
      >
        "Decline"
      </button>
    </div>
    if @is_declining {
      <DeclineDialog request={request} on.close={@is_declining = false}/>
    }
  </article>
}

// With no number to accept, this is the load as it stands.
fn load_if_accepted(request: OpenRequest, samples: SomeSamples?) -> List<Slice> {
  earlier = Slice { name: "promised to others", samples: request.terms.promised_to_others }
  theirs = if samples is some(total) {
    name = if total < request.terms.asked.samples { "to accept" } else { "asked" }
    Slice { name, samples: total, is_marked: true }
  } else {
    Slice { name: "promised to them", samples: request.replaces }
  }

  [earlier, theirs].filter(slice => slice.samples > 0)
}

view Consequence(request: OpenRequest, samples: SomeSamples?) {
  live spare = request.terms.spare
  live only_spare = "since we now have only {@spare.with_commas()} to spare"

  if @spare <= request.replaces {
    <div class="consequence danger">"We can't accept, {@only_spare}."</div>
  } else if samples is some(accepted) {
    total = request.terms.promised_to_others + accepted
    promised = "We'd have promised {total.with_commas()} of our {@spare.with_commas()} spare"
    if accepted > @spare {
      <div class="consequence danger">"We can't accept that many, {@only_spare}."</div>
    } else if total > @spare {
      <div class="consequence warning">
        "{promised}, and be {(total - @spare).with_commas()} short if those labs all closed at once."
      </div>
    } else {
      <div class="consequence">"{promised}."</div>
    }
  } else {
    (least, most) = (request.replaces + 1, min(request.terms.asked.samples, @spare))
    <div class="consequence muted">
      "We can accept a whole number from {least.with_commas()} to {most.with_commas()}."
    </div>
  }
}

// This takes the place of the card's buttons, so that Accept can't be pressed for all by mistake.
view PartForm(request: OpenRequest, edit typed: SomeSamples?, on.accept: Part, on.cancel) {
  <form key={request.terms.asked.id} on.submit={await on.accept(form)}>
    <HintedField
      label={if request.replaces > 0 { "Samples a day, as the new total" } else { "Samples a day" }}
      hint="This closes their request. They can ask again for more."
      name="samples"
      inputmode="numeric"
      value={edit @typed}
      required
      autofocus
    />
    <NoteField/>
    <FormButtons action="Accept this many" on.cancel={on.cancel()}/>
  </form>
}

view DeclineDialog(request: OpenRequest, on.close) {
  live asked = request.terms.asked
  live decision = calls.deciding_on(@asked)

  <dialog.Dialog aria-label="Decline the request" on.close={on.close()}>
    <form key={@asked.id} on.submit={await Server.requests.decline(@decision.seen, form)}>
      <h2>"Decline {request.partner.name}'s request?"</h2>
      <p>
        "They asked for {samples_a_day(@asked.samples, @asked.pairing.test)}. If you could take fewer, you can accept part instead."
      </p>
      <NoteField/>
      <FormButtons action="Decline the request" on.cancel={on.close()}/>
    </form>
  </dialog.Dialog>
}
