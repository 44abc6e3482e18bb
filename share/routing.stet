// Finds where closed labs should send their samples, so that as many as possible are covered.
// That's a maximum flow. Labs and backups are just positions here, and closure.stet gives them
// names.
part proofs/best_routing

import ./network { Samples }

// Samples by backup, and then by closed lab.
pub type Grid = List<List<Samples>>

// What each closed lab runs, what each backup could take in all, and what it has promised to each.
pub data Limits { daily: List<Samples>, room: List<Samples>, promised: Grid }

// No backup takes more than its room, or more from a lab than it has promised that lab.
pub spec fn Limits.suit_backups(self, sent: Grid) -> Bool {
  sent.size == @room.size == @promised.size and every backup, row in sent {
    row.size == @daily.size == @promised[backup].size
      and row.sum() <= @room[backup]
      and every lab, samples in row { samples <= @promised[backup][lab] }
  }
}

pub spec fn Limits.allow(self, sent: Grid) -> Bool {
  @suit_backups(sent) and every lab, daily in @daily { cover(sent, lab) <= daily }
}

pub spec fn cover(sent: Grid, lab: Int) -> Int { sent.sum(row => row.get(lab) else 0) }

pub spec fn Limits.total_cover(self, sent: Grid) -> Int {
  range_list(0, @daily.size).sum(lab => cover(sent, lab))
}

// Starts from the `shares` that the backups offer, and passes on those that aren't needed.
pub fn Limits.best_from(self, shares: Grid) -> Grid {
  proved require @suit_backups(shares)
  claim @allow(result)
  claim every lab, daily in @daily { cover(result, lab) >= min(daily, cover(shares, lab)) }
  claim every other: Grid {
    if @allow(other) { @total_cover(other) <= @total_cover(result) }
  }

  var sent = copy shares
  for lab in 0..@daily.size {
    invariant @suit_backups(sent)
    invariant every i, daily in @daily {
      cover(sent, i) == if i < lab { min(daily, cover(shares, i)) } else { cover(shares, i) }
    }

    @drop_surplus(edit sent, lab)
  }

  // Each round but the last covers at least one more sample.
  loop {
    invariant @allow(sent)
    invariant every i, daily in @daily { cover(sent, i) >= min(daily, cover(shares, i)) }

    ways = @find_ways(sent)
    var is_best = true
    for lab, outlet in ways.outlets {
      invariant @allow(sent)
      invariant every i, daily in @daily { cover(sent, i) >= min(daily, cover(shares, i)) }
      invariant if is_best { ways.are_all_for(self, sent, []) }
      invariant if is_best {
        every i in 0..lab { ways.outlets[i] is none or cover(sent, i) == @daily[i] }
      }

      if outlet is some(backup) and sent_by(sent, lab) < @daily[lab] {
        @send_more(edit sent, ways, lab, backup)
        is_best = false
      }
    }

    if is_best {
      prove every other: Grid {
        if @allow(other) { @total_cover(other) <= @total_cover(sent) }
      } by {
        none_covers_more(self, sent, ways, other)
      }

      return sent
    }
  }
}

fn Limits.drop_surplus(self, edit sent: Grid, lab: Int) {
  proved require @suit_backups(sent) and 0 <= lab < @daily.size
  claim @suit_backups(sent)
  claim every i, daily in @daily {
    cover(sent, i) == if i == lab { min(daily, cover(old sent, i)) } else { cover(old sent, i) }
  }

  var surplus = max(0, sent_by(sent, lab) - @daily[lab])
  for backup in 0..sent.size {
    invariant @suit_backups(sent) and 0 <= surplus <= cover(sent, lab)
    invariant surplus == 0 or every i in 0..backup { sent[i][lab] == 0 }
    invariant cover(sent, lab) - surplus == min(@daily[lab], cover(old sent, lab))
    invariant every i in 0..@daily.size { i == lab or cover(sent, i) == cover(old sent, i) }

    dropped = min(surplus, sent[backup][lab])
    sent[backup][lab] -= dropped
    surplus -= dropped
  }
}

fn sent_by(sent: Grid, lab: Int) -> Int {
  claim result == cover(sent, lab)

  sent.sum(row => Int(row[lab]))
}

fn Limits.room_left(self, sent: Grid, backup: Int) -> Int {
  @room[backup] - sent[backup].sum(samples => Int(samples))
}

fn Limits.promise_left(self, sent: Grid, backup: Int, lab: Int) -> Int {
  @promised[backup][lab] - sent[backup][lab]
}

// ## Finding room

// How a backup could take more: as it is, or once a lab has moved samples from it to another.
type Opening = blocked | free | after_move(lab: Int, to: Int)

// `openings` is by backup. `outlets` has, for each lab, a backup that it could send more to.
data Ways { openings: List<Opening>, outlets: List<Int?> }

// They leave out no backup that could take more, and no lab that could send more to one of those.
// The labs of the `pending` backups have yet to be looked at.
spec fn Ways.are_all_for(self, limits: Limits, sent: Grid, pending: [Int]) -> Bool {
  @openings.size == sent.size and @outlets.size == limits.daily.size and every backup, row in sent {
    if @openings[backup] is :blocked {
      row.sum() >= limits.room[backup]
        and every lab, outlet in @outlets { outlet is none or row[lab] == 0 }
    } else {
      pending.has(backup) or every lab, outlet in @outlets {
        outlet is not none or row[lab] >= limits.promised[backup][lab]
      }
    }
  }
}

// Searches outward from the backups that have room, so each way takes the fewest moves. That's what
// bounds the number of searches by the number of labs and promises, however large their figures.
fn Limits.find_ways(self, sent: Grid) -> Ways {
  proved require @suit_backups(sent)
  claim result.are_all_for(self, sent, [])

  var openings = List.filled(@room.size, Opening.blocked), queue = List<Int>()
  for backup in 0..@room.size {
    invariant openings.size == sent.size
    invariant every i in 0..backup { openings[i] is not :blocked or sent[i].sum() >= @room[i] }
    invariant every i, opening in openings { opening is :blocked or queue.has(i) }

    if @room_left(sent, backup) > 0 {
      openings[backup] = :free
      queue.push(backup)
    }
  }

  var outlets: List<Int?> = List.filled(@daily.size, none), done = 0
  while done < queue.size {
    invariant Ways { openings, outlets }.are_all_for(self, sent, queue[done..])
      and 0 <= done <= queue.size

    to = queue[done]
    for lab in 0..@daily.size {
      invariant Ways { openings, outlets }.are_all_for(self, sent, queue[done..])
        and done < queue.size
        and queue[done] == to
      invariant every i in 0..lab { outlets[i] is not none or sent[to][i] >= @promised[to][i] }

      if outlets[lab] is none and @promise_left(sent, to, lab) > 0 {
        outlets[lab] = to
        open_by_moving(sent, lab, to, edit openings, edit queue)
      }
    }

    done += 1
  }

  Ways { openings, outlets }
}

// A lab that could send more `to` one backup could make room at any other that it uses.
fn open_by_moving(
  sent: Grid,
  lab: Int,
  to: Int,
  edit openings: List<Opening>,
  edit queue: List<Int>,
) {
  proved require openings.size == sent.size
  claim openings.size == sent.size
    and queue.size >= (old queue).size
    and queue[..(old queue).size] == old queue
  claim every i, row in sent {
    if openings[i] is :blocked {
      (old openings)[i] is :blocked and row[lab] == 0
    } else {
      (old openings)[i] is not :blocked or queue[(old queue).size..].has(i)
    }
  }

  for backup, row in sent {
    if row[lab] > 0 and openings[backup] is :blocked {
      openings[backup] = :after_move(lab, to)
      queue.push(backup)
    }
  }
}

// ## Using it

fn Limits.send_more(self, edit sent: Grid, ways: Ways, lab: Int, backup: Int) {
  proved require @allow(sent)
  claim @allow(sent) and every i in 0..@daily.size { cover(sent, i) >= cover(old sent, i) }

  uncovered = @daily[lab] - sent_by(sent, lab)
  @make_room(edit sent, ways, backup, min(uncovered, @promise_left(sent, backup, lab)))
  sent[backup][lab] += min(uncovered, @could_take(sent, backup, lab))
}

// Frees up to `wanted` at a backup. The far end of the way moves first, so nothing is overfilled.
// allow(may-not-terminate): Each move leads to a backup that the search reached earlier.
fn Limits.make_room(self, edit sent: Grid, ways: Ways, backup: Int, wanted: Int) {
  proved require @suit_backups(sent) and wanted >= 0
  claim @suit_backups(sent) and every i in 0..@daily.size { cover(sent, i) == cover(old sent, i) }

  :after_move(lab, to) = ways.openings[backup] else return
  @make_room(edit sent, ways, to, min(min(wanted, sent[backup][lab]), @promise_left(sent, to, lab)))
  moved = min(min(wanted, sent[backup][lab]), @could_take(sent, to, lab))
  sent[backup][lab] -= moved
  sent[to][lab] += moved
}

fn Limits.could_take(self, sent: Grid, backup: Int, lab: Int) -> Int {
  min(@promise_left(sent, backup, lab), @room_left(sent, backup))
}

// ## Room for new promises

// They're the same, except that these backups may have less room.
pub spec fn Limits.is_tighter_than(self, other: Limits, backups: [Int]) -> Bool {
  @daily == other.daily
    and @promised == other.promised
    and @room.size == other.room.size
    and every i, room in @room {
      room == other.room[i] or (room < other.room[i] and backups.has(i))
    }
}

// `after` is within these limits, and covers each lab for just as much as `before` does.
pub spec fn Limits.can_reroute(self, before: Grid, after: Grid) -> Bool {
  @suit_backups(after) and every lab in 0..@daily.size { cover(after, lab) == cover(before, lab) }
}

// Takes up to `wanted` out of the room of these backups, and returns how much it found. Each gives
// all that it can before the next, and labs move to their other backups to let it.
pub fn Limits.set_aside(edit self, edit sent: Grid, backups: [Int], wanted: Int) -> Int {
  proved require @suit_backups(sent) and wanted >= 0
  claim 0 <= result <= wanted and @room.sum() == (old @room).sum() - result
  claim @is_tighter_than(old self, backups) and @can_reroute(old sent, sent)

  // If that's less than was wanted, no other way of moving the labs would free more.
  claim if result < wanted {
    every tighter: Limits {
      every other: Grid {
        if tighter.is_tighter_than(old self, backups) and tighter.can_reroute(old sent, other) {
          tighter.room.sum() >= @room.sum()
        }
      }
    }
  }

  var found = 0
  while found < wanted {
    invariant 0 <= found <= wanted and @room.sum() == (old @room).sum() - found
    invariant @is_tighter_than(old self, backups) and @can_reroute(old sent, sent)

    ways = @find_ways(sent)
    backup = backups.first_where(it => ways.openings[it] is not :blocked) else {
      prove every tighter: Limits {
        every other: Grid {
          if tighter.is_tighter_than(old self, backups) and tighter.can_reroute(old sent, other) {
            tighter.room.sum() >= @room.sum()
          }
        }
      } by {
        none_frees_more(self, sent, ways, tighter, other)
      }

      return found
    }

    @make_room(edit sent, ways, backup, wanted - found)
    freed = min(wanted - found, @room_left(sent, backup))
    @room[backup] -= freed
    found += freed
  }

  found
}
