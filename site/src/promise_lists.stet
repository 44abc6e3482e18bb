// A lab's promises for one test, both ways, and the dialog that reduces or ends one.
import calls
import locale
import widgets/dialog
import widgets/relative_time { RelativeTime }
import ../../share/matching
import ../../share/network { Capacity, LabCard, Samples }
import ../../share/wording { samples_a_day }
import ../../src/planning { OurTest }
import ../../src/promises { Promised }
import ../../src/rows { Note, Pairing, SomeSamples }
import ./lab_labels { PartnerName, UnstaffedMark }
import ./layout { FormButtons, HintedField, NoteField }
import ./meters { LoadBar, PromisedOfSpare }

pub view OurBackups(our_test: OurTest, unstaffed: [Text]) {
  <section class="backups">
    <h2>"Standing by for us"</h2>
    if our_test.backups.is_empty() {
      <p class="muted">"No lab has promised to take these samples yet."</p>
    }
    <ul class="list partners">
      for backup in our_test.backups key backup.lab.id {
        <BackupRow backup={backup} ours={our_test.ours} unstaffed={unstaffed}/>
      }
    </ul>
  </section>
}

view BackupRow(backup: Capacity, ours: Capacity, unstaffed: [Text]) {
  live samples = backup.promised_to(ours.lab.id)
  live firm = matching.firm_share(backup, ours.lab.id)

  <li>
    <PartnerName partner={backup} ours={ours} unstaffed={unstaffed}/>
    <div class="gauge">
      <LoadBar spare={backup.spare} slices={meters.slices_of(backup, ours.lab.id)}/>
      if @firm < min(@samples, ours.daily) {
        <small class="warning">
          "Promised us {@samples.with_commas()}, but we could get just {@firm.with_commas()} if {others_on(backup, ours.lab.id)} closed too."
        </small>
      } else if @samples > ours.daily {
        <small>"Promised us {@samples.with_commas()}, which is more than we now run."</small>
      } else {
        <small>"Promised us {@samples.with_commas()}, and has room for them."</small>
      }
    </div>
    <ChangeButton
      promised={promise_to(backup, ours.lab.id)}
      direction={direction_of(backup.lab, ours.lab)}
      partner={backup.lab.name}
    />
  </li>
}

// The names of the other labs that count on a backup.
fn others_on(backup: Capacity, our_id: Str) -> Text {
  others = backup.promises.filter(promise => promise.lab.id != our_id)
  locale.list(others.map(promise => copy promise.lab.name))
}

fn promise_to(backup: Capacity, asker_id: Str) -> Promised {
  Promised {
    pairing: Pairing { backup_id: backup.lab.id, test: backup.test, asker_id },
    samples: backup.promised_to(asker_id),
  }
}

// Two labs may back each other up, so the partner's name isn't enough to say which promise is
// meant.
fn direction_of(backup: LabCard, asker: LabCard) -> Text {
  "{backup.name} stands by for {asker.name}"
}

pub view CountingOnUs(ours: Capacity, unstaffed: [Text]) {
  <section class="counting">
    <h2>"Counting on us"</h2>
    if ours.promises.is_empty() {
      <p class="muted">"We haven't promised any of our capacity for this test."</p>
      return
    }
    <div class="gauge">
      <LoadBar spare={ours.spare} slices={meters.slices_of(ours)}/>
      <small><PromisedOfSpare promised={ours.promised()} spare={ours.spare}/></small>
    </div>
    <ul class="list">
      for promise in ours.promises key promise.lab.id {
        <li>
          <div>
            <a href="/labs/{promise.lab.id}">{promise.lab.name}</a>
            <UnstaffedMark lab_id={promise.lab.id} unstaffed={unstaffed}/>
            <small>
              "{promise.lab.town}, {promise.lab.area} · promised "
              <RelativeTime at={promise.since} is_past={true}/>
            </small>
          </div>
          <span class="number">"{promise.samples.with_commas()} a day"</span>
          <ChangeButton
            promised={promise_to(ours, promise.lab.id)}
            direction={direction_of(ours.lab, promise.lab)}
            partner={promise.lab.name}
          />
        </li>
      }
    </ul>
  </section>
}

view ChangeButton(promised: Promised, direction: Str, partner: Str) {
  var is_open = false

  <div class="change">
    <button
      class="ghost"
      aria-label="Reduce or end the promise that {direction}"
      on.click={@is_open = true}
    >
      "Reduce or end"
    </button>
    if @is_open {
      <ChangeDialog
        promised={promised}
        direction={direction}
        partner={partner}
        on.close={@is_open = false}
      />
    }
  </div>
}

view ChangeDialog(promised: Promised, direction: Str, partner: Str, on.close) {
  live decision = calls.deciding_on(promised)

  action save(samples: Samples, note: Note) {
    skip if running

    if SomeSamples.of(samples) is some(fewer) {
      await Server.promises.reduce(@decision.seen, fewer, note)
    } else {
      await Server.promises.end(@decision.seen, note)
    }

    await on.close()
  }

  <dialog.Dialog aria-label="Reduce or end the promise that {direction}" on.close={on.close()}>
    <form key={partner} on.submit={save(form)}>
      <h2>"Reduce or end the promise"</h2>
      <p>
        <strong>{direction}</strong>
        ", for {samples_a_day(promised.samples, promised.pairing.test)}. {partner} will be told, and raising it again takes a new request."
      </p>
      <HintedField
        label="Samples a day from now on"
        hint="Enter 0 to end the promise."
        name="samples"
        inputmode="numeric"
        required
      />
      <NoteField/>
      <FormButtons action="Change the promise" on.cancel={on.close()}/>
    </form>
  </dialog.Dialog>
}
