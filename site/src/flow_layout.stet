// Lays out the ribbons that run from closed labs, on the left, to wherever their samples go. Each
// closed lab and each backup has a row, and uncovered samples go to one more row at the end.
import ../../share/closure { Load, Need }

pub const row_height = 90.0

// The height of all the ribbons at the busiest row.
const thickest = 44.0

// A `broken` ribbon is a promise from a lab that's closed too, so it carries nothing.
pub type RibbonKind = covered | uncovered | broken

// `from` and `to` are rows, counted from 0.
pub data Link { kind: RibbonKind, from: Int, to: Int, samples: Int }

// `left` and `right` are the heights of its top edge at each end.
pub data Ribbon { kind: RibbonKind, left: F64, right: F64, thickness: F64 }

pub fn links(needs: [Need], loads: [Load]) -> List<Link> {
  var found = List<Link>()
  for from, need in needs {
    for to, load in loads {
      call = load.calls.first_where(call => call.lab.id == need.lab.id) else continue
      if call.taken == 0 and not load.is_closed { continue }
      kind: RibbonKind = if load.is_closed { :broken } else { :covered }
      found.push(Link { kind, from, to, samples: call.taken })
    }

    if need.uncovered > 0 {
      found.push(Link { kind: :uncovered, from, to: loads.size, samples: need.uncovered })
    }
  }

  found
}

// The ribbons that meet at a row are stacked, and the stack is centered on that row.
pub fn ribbons(all: [Link]) -> List<Ribbon> {
  var totals = Stacks {}
  for link in all { totals.add(link) }
  busiest = all.map(link => max(totals.leaving(link.from), totals.arriving(link.to))).max() else 0
  scale = thickest / F64(max(busiest, 1))

  var drawn = List<Ribbon>(), earlier = Stacks {}
  for link in all {
    drawn.push(Ribbon {
      kind: link.kind,
      left: top(link.from, earlier.leaving(link.from), totals.leaving(link.from), scale),
      right: top(link.to, earlier.arriving(link.to), totals.arriving(link.to), scale),
      thickness: F64(link.samples) * scale,
    })

    earlier.add(link)
  }

  drawn
}

// The samples at each row, on the two sides.
type Stacks { left: Map<Int, Int> = Map(), right: Map<Int, Int> = Map() }

fn Stacks.add(edit self, link: Link) {
  @left.get_or_insert(link.from, 0) += link.samples
  @right.get_or_insert(link.to, 0) += link.samples
}

fn Stacks.leaving(self, row: Int) -> Int { @left.get(row) else 0 }
fn Stacks.arriving(self, row: Int) -> Int { @right.get(row) else 0 }

fn top(row: Int, samples_above: Int, samples_in_all: Int, scale: F64) -> F64 {
  (F64(row) + 0.5) * row_height + (F64(samples_above) - F64(samples_in_all) / 2.0) * scale
}

// The outline of a ribbon, as an SVG path in a box that's 100 wide.
pub fn Ribbon.path(self) -> Text {
  (left, right) = (@left.to_fixed(1), @right.to_fixed(1))
  top_edge = "M0 {left} C50 {left} 50 {right} 100 {right}"
  if @kind is :broken { return top_edge }
  (low_left, low_right) = ((@left + @thickness).to_fixed(1), (@right + @thickness).to_fixed(1))
  "{top_edge} V{low_right} C50 {low_right} 50 {low_left} 0 {low_left} Z"
}

test "ribbons are as thick as their samples, and are stacked where they meet" {
  drawn = ribbons([
    Link { kind: :covered, from: 0, to: 0, samples: 12 },
    Link { kind: :uncovered, from: 0, to: 1, samples: 4 },
    Link { kind: :covered, from: 1, to: 0, samples: 10 },
  ])

  expect drawn.map(it => (it.left, it.right, it.thickness))
    == [(29.0, 23.0, 24.0), (53.0, 131.0, 8.0), (125.0, 47.0, 20.0)]
}
