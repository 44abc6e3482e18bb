// The two bars that the screens draw: how a lab is covered, and how a backup is loaded.
import ../../share/matching { Cover }
import ../../share/network { Capacity }

pub view CoverBar(cover: Cover) {
  <div
    class="bar"
    role="img"
    aria-label="{cover.firm} firm, {cover.contested} contested, {cover.unbacked} with no backup"
  >
    if cover.firm > 0 { <span class="firm" style.flex-grow="{cover.firm}"></span> }
    if cover.contested > 0 {
      <span class="contested" style.flex-grow="{cover.contested}"></span>
    }
    if cover.unbacked > 0 {
      <span class="unbacked" style.flex-grow="{cover.unbacked}"></span>
    }
  </div>
}

pub view CoverSummary(cover: Cover) {
  <div class="card stack cover">
    <h2>
      "If we closed, {cover.daily().with_noun("sample", "samples")} a day would need another lab"
    </h2>
    <CoverBar cover={cover}/>
    <dl>
      <div class="firm">
        <dt>"Firm"</dt>
        <dd>{cover.firm.with_commas()}</dd>
        <dd>"Have a place as long as our backups stay open."</dd>
      </div>
      <div class="contested">
        <dt>"Contested"</dt>
        <dd>{cover.contested.with_commas()}</dd>
        <dd>"Promised a place that other labs count on too."</dd>
      </div>
      <div class="unbacked">
        <dt>"No backup"</dt>
        <dd>{cover.unbacked.with_commas()}</dd>
        <dd>"Nobody has promised to take these."</dd>
      </div>
    </dl>
  </div>
}

// One lab's part of the load on a backup. `is_marked` picks out the one that a screen is about.
pub data Slice { name: Text, samples: Int, is_marked: Bool = false }

pub fn slices_of(backup: Capacity, marked_id: Str = "") -> List<Slice> {
  backup.promises.map(promise => Slice {
    name: promise.lab.name,
    samples: promise.samples,
    is_marked: promise.lab.id == marked_id,
  })
}

// Lays the slices end to end, over a rail that turns red where they run past `spare`.
pub view LoadBar(spare: Int, slices: [Slice]) {
  live total = slices.sum(slice => slice.samples)

  // A figure that's cut short would be misread, so a slice that's too thin for its own has none.
  live least_labeled = max(@total, spare) / 12

  <div class="load" role="img" aria-label="{@total} against {spare} spare">
    <div class="slices">
      for i, slice in slices key i {
        <span
          class="slice"
          class.marked={slice.is_marked}
          class.thin={slice.samples < @least_labeled}
          style.flex-grow="{slice.samples}"
        >
          <span><b>{slice.samples.with_commas()}</b>" {slice.name}"</span>
        </span>
      }
      if @total < spare {
        <span
          class="free"
          class.thin={spare - @total < @least_labeled}
          style.flex-grow="{spare - @total}"
        >
          <span><b>{(spare - @total).with_commas()}</b>" free"</span>
        </span>
      }
    </div>
    <div class="rail">
      <span class="room" style.flex-grow="{spare}"></span>
      if @total > spare {
        <span class="excess" style.flex-grow="{@total - spare}"></span>
      }
    </div>
  </div>
}

// Says in words how much of a backup's capacity is spoken for.
pub view PromisedOfSpare(promised: Int, spare: Int) {
  <span class="number" class.danger={promised > spare}>
    "{promised.with_commas()} promised of {spare.with_commas()} spare"
  </span>
}

// The same for a table, which has the spare capacity in another column.
pub view PromisedFigure(promised: Int, spare: Int) {
  if promised > spare {
    <span class="badge danger">"{(promised - spare).with_commas()} over"</span> " "
  }
  {promised.with_commas()}
}
