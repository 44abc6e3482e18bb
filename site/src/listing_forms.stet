// The dialogs in which a lab lists a test, and changes its figures.
import calls
import editing { Draft }
import router
import widgets/dialog
import ../../src/catalog
import ../../src/listings { ListedTest }
import ../../src/rows { Figures }
import ./layout { FormButtons, HintedField }

pub view AddTestDialog(listed: [Text], on.close) {
  live names = Server.catalog.names()
  var draft = Draft<Figures>.blank()

  <dialog.Dialog aria-label="List a test" on.close={on.close()}>
    <form
      edits={edit @draft}
      key={1}
      on.submit={
        await Server.listings.add(form)
        on.close()
      }
    >
      <h2>"List a test"</h2>
      <div class="hinted">
        <label>
          "Test"
          <select name="test" required>
            <option value="">"Choose a test"</option>
            for name in (@names else []) if not listed.has(name) {
              <option value={name}>{name}</option>
            }
          </select>
        </label>
        <small class="muted">"If yours isn't here, a coordinator can add it."</small>
      </div>
      <FigureFields figures={edit @draft}/>
      <FormButtons action="Add the test" on.cancel={on.close()}/>
    </form>
  </dialog.Dialog>
}

pub view EditFiguresDialog(listed: ListedTest, on.close) {
  live decision = calls.deciding_on(listed)
  var draft = Draft.of(listed.figures)

  action stop_listing() {
    skip if running

    if await dialog.confirm("Stop listing {listed.test}?", accept: "Stop listing it") {
      await Server.listings.remove(@decision.seen)
      router.push("/")
    }
  }

  <dialog.Dialog aria-label="Update figures" on.close={on.close()}>
    <form
      edits={edit @draft}
      key={listed.test}
      on.submit={
        await Server.listings.update(listed.test, form)
        on.close()
      }
    >
      <h2>{listed.test}</h2>
      <FigureFields figures={edit @draft}/>
      <p>
        <button type="button" class="link danger" on.click={stop_listing()}>
          "We no longer run this test"
        </button>
      </p>
      <FormButtons action="Save" on.cancel={on.close()}/>
    </form>
  </dialog.Dialog>
}

view FigureFields(edit figures: Draft<Figures>) {
  <HintedField
    label="Daily samples"
    hint="What you run on a usual day, and would have to send away if you closed."
    inputmode="numeric"
    value={edit @figures.daily}
    required
  />
  <HintedField
    label="Spare capacity"
    hint="How many more samples you could run each day, on top of your own."
    inputmode="numeric"
    value={edit @figures.spare}
    required
  />
}
