// Shows that once no lab that's short has a way to more room, no routing covers more. The labs with
// no outlet are stuck: each backup already takes all that it could from them, and the rest are
// fully covered.
part of routing

proof fn none_covers_more(limits: Limits, sent: Grid, ways: Ways, other: Grid) {
  require limits.allow(sent) and limits.allow(other) and ways.are_all_for(limits, sent, [])
  require every lab, daily in limits.daily {
    ways.outlets[lab] is none or cover(sent, lab) == daily
  }

  claim limits.total_cover(other) <= limits.total_cover(sent)

  labs = range_list(0, limits.daily.size)
  prove every backup in 0..sent.size {
    from_stuck(other[backup], ways) <= from_stuck(sent[backup], ways)
  } by {
    backup_takes_all_it_could(limits, sent, ways, other, backup)
  }

  rooms_add_up(other, limits.room, sent, limits.room, ways)
  stuck_cover_adds_up(limits, sent, ways)
  stuck_cover_adds_up(limits, other, ways)
  prove labs.sum(lab => cover(other, lab) - stuck_cover(other, ways, lab))
    <= labs.sum(lab => cover(sent, lab) - stuck_cover(sent, ways, lab))
}

spec fn is_stuck(ways: Ways, lab: Int) -> Bool { ways.outlets.get(lab) is some(none) }

spec fn from_stuck(row: [Samples], ways: Ways) -> Int {
  range_list(0, ways.outlets.size)
    .sum(lab => if is_stuck(ways, lab) { row.get(lab) else 0 } else { 0 })
}

spec fn stuck_cover(sent: Grid, ways: Ways, lab: Int) -> Int {
  if is_stuck(ways, lab) { cover(sent, lab) } else { 0 }
}

proof fn backup_takes_all_it_could(
  limits: Limits,
  sent: Grid,
  ways: Ways,
  other: Grid,
  backup: Int,
) {
  require limits.suit_backups(sent)
    and limits.suit_backups(other)
    and ways.are_all_for(limits, sent, [])
  require 0 <= backup < sent.size
  claim from_stuck(other[backup], ways) <= from_stuck(sent[backup], ways)

  if ways.openings[backup] is :blocked {
    prove from_stuck(other[backup], ways) <= other[backup].sum()
    prove from_stuck(sent[backup], ways) == sent[backup].sum()
  }
}

proof fn stuck_cover_adds_up(limits: Limits, sent: Grid, ways: Ways) {
  require limits.suit_backups(sent) and ways.outlets.size == limits.daily.size
  claim sent.sum(row => from_stuck(row, ways))
    == range_list(0, ways.outlets.size).sum(lab => stuck_cover(sent, ways, lab))

  sum_by_rows_or_columns(
    sent,
    range_list(0, ways.outlets.size),
    (row, lab) => if is_stuck(ways, lab) { row.get(lab) else 0 } else { 0 },
    row => from_stuck(row, ways),
    lab => stuck_cover(sent, ways, lab),
  )
}

proof fn rooms_add_up(
  less: [List<Samples>],
  with_less: [Samples],
  more: [List<Samples>],
  with_more: [Samples],
  ways: Ways,
) {
  require less.size == with_less.size == more.size == with_more.size
  require every i, row in less {
    from_stuck(row, ways) + with_less[i] <= from_stuck(more[i], ways) + with_more[i]
  }

  claim less.sum(row => from_stuck(row, ways)) + with_less.sum()
    <= more.sum(row => from_stuck(row, ways)) + with_more.sum()

  if less.size > 0 {
    rooms_add_up(less[1..], with_less[1..], more[1..], with_more[1..], ways)
  }
}

// ## Setting room aside
// The stuck labs already send all that they may to the backups that aren't blocked, and fill the
// others. So whatever covers them as well needs as much room at the blocked ones.

proof fn none_frees_more(limits: Limits, sent: Grid, ways: Ways, tighter: Limits, other: Grid) {
  require limits.suit_backups(sent) and ways.are_all_for(limits, sent, [])
  require tighter.daily == limits.daily and tighter.promised == limits.promised
  require tighter.can_reroute(sent, other)
  require every i, opening in ways.openings {
    opening is :blocked or tighter.room[i] == limits.room[i]
  }

  claim tighter.room.sum() >= limits.room.sum()

  prove every i in 0..sent.size {
    from_stuck(other[i], ways) + limits.room[i] <= from_stuck(sent[i], ways) + tighter.room[i]
  } by {
    if ways.openings[i] is :blocked {
      prove from_stuck(other[i], ways) <= other[i].sum()
      prove from_stuck(sent[i], ways) == sent[i].sum()
    } else {
      prove from_stuck(other[i], ways) <= from_stuck(sent[i], ways)
    }
  }

  rooms_add_up(other, limits.room, sent, tighter.room, ways)
  stuck_cover_adds_up(limits, sent, ways)
  stuck_cover_adds_up(tighter, other, ways)
}
