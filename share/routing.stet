// Finds where closed labs should send their samples, so that as many as possible are covered.
// That's a maximum flow. Labs and backups are just positions here, and closure.stet gives them
// names.
import ./network { Samples }

// Samples by backup, and then by closed lab.
pub type Grid = List<List<Samples>>

// What each closed lab runs, what each backup could take in all, and what it has promised to each.
pub data Limits { daily: List<Samples>, room: List<Samples>, promised: Grid }

pub fn sent_by(sent: Grid, lab: Int) -> Int { sent.sum(row => Int(row[lab])) }

// Starts from the `shares` that the backups offer, and passes on those that aren't needed.
pub fn Limits.best_from(self, shares: Grid) -> Grid {
  var sent = copy shares
  for lab in 0..@daily.size { @drop_surplus(edit sent, lab) }

  loop {
    ways = @find_ways(sent)
    var is_best = true
    for lab, outlet in ways.outlets {
      if outlet is some(backup) and sent_by(sent, lab) < @daily[lab] {
        @send_more(edit sent, ways, lab, backup)
        is_best = false
      }
    }

    if is_best { return sent }
  }
}

fn Limits.drop_surplus(self, edit sent: Grid, lab: Int) {
  var surplus = max(0, sent_by(sent, lab) - @daily[lab])
  for backup in 0..sent.size {
    dropped = min(surplus, sent[backup][lab])
    sent[backup][lab] -= dropped
    surplus -= dropped
  }
}

fn Limits.room_left(self, sent: Grid, backup: Int) -> Int {
  @room[backup] - sent[backup].sum(samples => Int(samples))
}

fn Limits.promise_left(self, sent: Grid, backup: Int, lab: Int) -> Int {
  @promised[backup][lab] - sent[backup][lab]
}

// ## Finding room

// How a backup could take more: as it is, or once a lab has moved samples from it to another.
type Opening = blocked | free | after_move(lab: Int, to: Int)

// `openings` is by backup. `outlets` has, for each lab, a backup that it could send more to.
data Ways { openings: List<Opening>, outlets: List<Int?> }

// Searches outward from the backups that have room, so each way takes the fewest moves. That's what
// bounds the number of searches by the number of labs and promises, however large their figures.
fn Limits.find_ways(self, sent: Grid) -> Ways {
  var openings = List.filled(@room.size, Opening.blocked), queue = List<Int>()
  for backup in 0..@room.size {
    if @room_left(sent, backup) > 0 {
      openings[backup] = :free
      queue.push(backup)
    }
  }

  var outlets: List<Int?> = List.filled(@daily.size, none), done = 0
  while done < queue.size {
    to = queue[done]
    for lab in 0..@daily.size {
      if outlets[lab] is none and @promise_left(sent, to, lab) > 0 {
        outlets[lab] = to
        open_by_moving(sent, lab, to, edit openings, edit queue)
      }
    }

    done += 1
  }

  Ways { openings, outlets }
}

// A lab that could send more `to` one backup could make room at any other that it uses.
fn open_by_moving(
  sent: Grid,
  lab: Int,
  to: Int,
  edit openings: List<Opening>,
  edit queue: List<Int>,
) {
  for backup, row in sent {
    if row[lab] > 0 and openings[backup] is :blocked {
      openings[backup] = :after_move(lab, to)
      queue.push(backup)
    }
  }
}

// ## Using it

fn Limits.send_more(self, edit sent: Grid, ways: Ways, lab: Int, backup: Int) {
  uncovered = @daily[lab] - sent_by(sent, lab)
  @make_room(edit sent, ways, backup, min(uncovered, @promise_left(sent, backup, lab)))
  sent[backup][lab] += min(uncovered, @could_take(sent, backup, lab))
}

// Frees up to `wanted` at a backup. The far end of the way moves first, so nothing is overfilled.
fn Limits.make_room(self, edit sent: Grid, ways: Ways, backup: Int, wanted: Int) {
  :after_move(lab, to) = ways.openings[backup] else return
  @make_room(edit sent, ways, to, min(min(wanted, sent[backup][lab]), @promise_left(sent, to, lab)))
  moved = min(min(wanted, sent[backup][lab]), @could_take(sent, to, lab))
  sent[backup][lab] -= moved
  sent[to][lab] += moved
}

fn Limits.could_take(self, sent: Grid, backup: Int, lab: Int) -> Int {
  min(@promise_left(sent, backup, lab), @room_left(sent, backup))
}
