// Where several labs are counting on the same spare capacity.
import locale
import ../../share/network { Capacity }
import ../../src/account
import ../../src/labs
import ../../src/region
import ./layout { Shell, UnstaffedMark }
import ./meters { LoadBar, PromisedOfSpare }

view SharedCapacity(edit test: Text = "", edit only_ours: Bool = false) at "/capacity" in Shell {
  live shared = await Server.region.shared_capacity()
  live me = await Server.account.me()
  live unstaffed = await Server.labs.unstaffed()
  live our_id = @me.lab?.id else ""
  live shown = @shared.filter(it => {
    (@test == "" or it.test == @test) and (not @only_ours or involves(it, @our_id))
  })

  <title>"Shared capacity"</title>
  <header>
    <hgroup>
      <h1>"Shared capacity"</h1>
      <p>"Where two or more labs are counting on the same spare capacity."</p>
    </hgroup>
    if @me.lab is not none {
      <label>
        <input type="checkbox" role="switch" checked={edit @only_ours}/>"Only what affects us"
      </label>
    }
    <select aria-label="Test" value={edit @test}>
      <option value="">"Every test"</option>
      for name in Set.of(@shared.map(it => copy it.test).sorted()) key name {
        <option value={name}>{name}</option>
      }
    </select>
  </header>
  <section class="overbooked">
    <hgroup>
      <h2>"Overbooked"</h2>
      <p>
        "Each promise could be kept alone, but not all of them on the same day. The rail turns red where the room runs out."
      </p>
    </hgroup>
    <CapacityList
      capacities={@shown.filter(it => it.promised() > it.spare)}
      our_id={@our_id}
      unstaffed={@unstaffed}
      empty="No lab has promised more than it has to spare."
    />
  </section>
  <section class="roomy">
    <h2>"Shared, with room for all"</h2>
    <CapacityList
      capacities={@shown.filter(it => it.promised() <= it.spare)}
      our_id={@our_id}
      unstaffed={@unstaffed}
      empty="No other capacity is shared."
    />
  </section>
}

fn involves(capacity: Capacity, lab_id: Str) -> Bool {
  capacity.lab.id == lab_id or capacity.promised_to(lab_id) > 0
}

view CapacityList(capacities: [Capacity], our_id: Str, unstaffed: [Text], empty: Str) {
  if capacities.is_empty() { <p class="empty">{empty}</p> }
  <ul class="list partners">
    for capacity in capacities key (capacity.lab.id, capacity.test) {
      excess = capacity.promised() - capacity.spare
      <li>
        <div>
          <a href="/labs/{capacity.lab.id}">{capacity.lab.name}</a>
          <UnstaffedMark lab_id={capacity.lab.id} unstaffed={unstaffed}/>
          <small>{capacity.test}</small>
        </div>
        <div class="gauge">
          <LoadBar spare={capacity.spare} slices={meters.slices_of(capacity, our_id)}/>
          <small>
            <PromisedOfSpare promised={capacity.promised()} spare={capacity.spare}/>
            ", to {locale.list(capacity.promises.map(it => "{it.lab.name} ({it.samples.with_commas()})"))}"
          </small>
        </div>
        if excess > 0 {
          <span class="badge danger">"{excess.with_commas()} over"</span>
        } else {
          <span class="badge">"{(-excess).with_commas()} free"</span>
        }
      </li>
    }
  </ul>
}
