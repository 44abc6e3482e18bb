// Where several labs are counting on the same spare capacity.
import locale
import ../../share/network { Capacity }
import ../../src/account { MyLab }
import ../../src/labs
import ../../src/region
import ./lab_labels { UnstaffedMark }
import ./layout { Shell }
import ./meters { LoadBar, PromisedOfSpare }

view SharedCapacity(edit test: Text = "", edit only_ours: Bool = false) at "/capacity" in Shell {
  live shared = await Server.region.shared_capacity()
  live me = await Server.account.me()
  live unstaffed = await Server.labs.unstaffed()
  live our_lab = if @me.lab is some(lab) and lab.is_confirmed { lab } else { none }
  live our_id = @our_lab?.id else ""

  // The address can have any filter, since it may be old, or someone else's.
  live filters = Filters {
    test: if network.name_key(@test) != "" { @test } else { none },
    lab: if @only_ours { @our_lab } else { none },
  }

  live shown = @filters.apply(@shared)

  // The test that's chosen stays a choice, even once none of its capacity is shared.
  live tests = Set.of((@shared.map(it => copy it.test) + [@test]).filter(it => it != "").sorted())

  <title>"Shared capacity"</title>
  <header>
    <hgroup>
      <h1>"Shared capacity"</h1>
      <p>"Where two or more labs are counting on the same spare capacity."</p>
    </hgroup>
    if @our_lab is not none {
      <label>
        <input type="checkbox" role="switch" checked={edit @only_ours}/>"Only what affects us"
      </label>
    }
    <select aria-label="Test" value={edit @test}>
      <option value="">"Every test"</option>
      for name in @tests key name {
        <option value={name}>{name}</option>
      }
    </select>
  </header>
  <section class="overbooked">
    <hgroup>
      <h2>"Overbooked"</h2>
      <p>
        "Each promise could be kept alone, but not all of them on the same day. The rail turns red where the room runs out."
      </p>
    </hgroup>
    <CapacityList
      capacities={@shown.filter(it => it.promised() > it.spare)}
      our_id={@our_id}
      unstaffed={@unstaffed}
      empty={@filters.saying_no("lab has promised more than it has to spare")}
    />
  </section>
  <section class="roomy">
    <h2>"Shared, with room for all"</h2>
    <CapacityList
      capacities={@shown.filter(it => it.promised() <= it.spare)}
      our_id={@our_id}
      unstaffed={@unstaffed}
      empty={@filters.saying_no("other capacity is shared")}
    />
  </section>
}

// The filters that apply. Both the rows and the sentence for an empty list come from these.
data Filters { test: Text?, lab: MyLab? }

fn Filters.apply(self, shared: [Capacity]) -> List<Capacity> {
  test_key = @test.map(test => network.name_key(test))
  shared.filter(it => {
    (test_key is none or test_key == network.name_key(it.test))
      and (@lab is not some(lab) or involves(it, lab.id))
  })
}

// A list that's filtered says nothing of the rest, so its sentence begins with what it's about.
fn Filters.saying_no(self, what: Str) -> Text {
  match (@test, @lab) {
    (none, none) => "No {what}."
    (some(test), none) => "Looking only at {test}, no {what}."
    (none, some(lab)) => "Looking only at what affects {lab.name}, no {what}."
    (some(test), some(lab)) => "Looking only at what affects {lab.name} for {test}, no {what}."
  }
}

fn involves(capacity: Capacity, lab_id: Str) -> Bool {
  capacity.lab.id == lab_id or capacity.promised_to(lab_id) > 0
}

view CapacityList(capacities: [Capacity], our_id: Str, unstaffed: [Text], empty: Str) {
  if capacities.is_empty() { <p class="empty">{empty}</p> }
  <ul class="list partners">
    for capacity in capacities key (capacity.lab.id, capacity.test) {
      excess = capacity.promised() - capacity.spare
      <li>
        <div>
          <a href="/labs/{capacity.lab.id}">{capacity.lab.name}</a>
          <UnstaffedMark lab_id={capacity.lab.id} unstaffed={unstaffed}/>
          <small>{capacity.test}</small>
        </div>
        <div class="gauge">
          <LoadBar spare={capacity.spare} slices={meters.slices_of(capacity, our_id)}/>
          <small>
            <PromisedOfSpare promised={capacity.promised()} spare={capacity.spare}/>
            ", to {locale.list(capacity.promises.map(it => "{it.lab.name} ({it.samples.with_commas()})"))}"
          </small>
        </div>
        if excess > 0 {
          <span class="badge danger">"{excess.with_commas()} over"</span>
        } else {
          <span class="badge">"{(-excess).with_commas()} free"</span>
        }
      </li>
    }
  </ul>
}
