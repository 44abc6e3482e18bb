// The network's list of tests, which coordinators can add to.
import ../../src/catalog
import ./layout { Shell }

view CatalogScreen() at "/catalog" in Shell {
  live entries = await Server.catalog.entries()

  <title>"List of tests"</title>
  <header>
    <hgroup>
      <h1>"List of tests"</h1>
      <p>"Labs choose from this list, so that they're matched on the same names."</p>
    </hgroup>
  </header>
  <form
    class="row short-form"
    on.submit={
      await Server.catalog.add(form)
      form.reset()
    }
  >
    <div>
      <input name="name" aria-label="New test" placeholder="New test" autocomplete="off" required/>
    </div>
    <button class="primary">"Add"</button>
  </form>
  <ul class="list catalog">
    for entry in @entries {
      <li tabindex="-1">
        <div>{entry.name}</div>
        if entry.may_remove {
          <button
            class="ghost small"
            aria-label="Remove {entry.name}"
            on.click={await Server.catalog.remove(entry.name)}
          >
            "Remove"
          </button>
        }
        <span class="muted">{entry.labs.with_noun("lab", "labs")}</span>
      </li>
    }
  </ul>
}
