// Shows that loads and their grid say the same, so what's proved of a routing holds of a trial.
part of closure

// The two differ only in what's taken.
spec fn Load.has_calls_of(self, other: Load) -> Bool {
  @backup == other.backup
    and @spare == other.spare
    and @is_closed == other.is_closed
    and @calls.size == other.calls.size
    and every i, call in @calls {
      call.lab == other.calls[i].lab and call.wanted == other.calls[i].wanted
    }
}

spec fn are_rerouted(loads: [Load], shared: [Load], askers: [Capacity]) -> Bool {
  loads.size == shared.size
    and (every i, load in loads { load.has_calls_of(shared[i]) and load.fits() })
    and every it in askers { sent_out(loads, it.lab.id) <= it.daily }
}

spec fn are_best_rerouting(loads: [Load], shared: [Load], askers: [Capacity]) -> Bool {
  nobody_loses = every it in askers {
    sent_out(loads, it.lab.id) >= min(it.daily, sent_out(shared, it.lab.id))
  }

  covers_the_most = every other: List<Load> {
    if are_rerouted(other, shared, askers) {
      askers.sum(it => sent_out(other, it.lab.id)) <= askers.sum(it => sent_out(loads, it.lab.id))
    }
  }

  are_rerouted(loads, shared, askers) and nobody_loses and covers_the_most
}

spec fn are_limits_of(limits: Limits, loads: [Load], askers: [Capacity]) -> Bool {
  limits.daily.size == askers.size
    and limits.room.size == limits.promised.size == loads.size
    and (every lab, asker in askers { limits.daily[lab] == asker.daily })
    and every i, load in loads {
      limits.room[i] == (if load.is_closed { 0 } else { load.spare })
        and load.has_promised(limits.promised[i], askers)
    }
}

spec fn Load.has_promised(self, row: [Samples], askers: [Capacity]) -> Bool {
  row.size == askers.size
    and every lab, it in askers { row[lab] == (@call_from(it.lab.id)?.wanted else 0) }
}

spec fn Load.has_row(self, row: [Samples], askers: [Capacity]) -> Bool {
  row.size == askers.size
    and every lab, it in askers { row[lab] == (@call_from(it.lab.id)?.taken else 0) }
}

spec fn Load.takes_from(self, row: [Samples], askers: [Capacity]) -> Bool {
  row.size == askers.size and every call in @calls {
    any lab, it in askers { it.lab.id == call.lab.id and call.taken == row[lab] }
  }
}

// ## The whole trial

proof fn best_rerouting_is_right(
  found: Outcome,
  shared: List<Load>,
  capacities: [Capacity],
  closed: [Text],
) {
  spec askers = capacities.filter(it => closed.has(it.lab.id))

  require shared.size == capacities.size and are_best_rerouting(found.loads, shared, askers)
  require every i, backup in capacities { shared[i].is_in_proportion(backup, closed) }
  require found.needs.size == askers.size
  require every i, need in found.needs {
    need.lab == askers[i].lab
      and need.daily == askers[i].daily == need.covered + need.uncovered
      and need.covered == sent_out(found.loads, need.lab.id)
  }

  claim found.is_right_for(capacities, closed)

  prove every other: List<Load> {
    are_possible(other, capacities, closed) == are_rerouted(other, shared, askers)
  } by {
    rerouted_is_possible(other, shared, capacities, closed)
  }

  prove every other: List<Load> {
    found.needs.sum(need => sent_out(other, need.lab.id))
      == askers.sum(it => sent_out(other, it.lab.id))
  } by {
    prove found.needs.map(need => sent_out(other, need.lab.id))
      == askers.map(it => sent_out(other, it.lab.id))
  }

  prove are_possible(found.loads, capacities, closed)
  prove found.improves_on(shared, capacities, closed)
  prove found.needs.sum(need => need.covered)
    == found.needs.sum(need => sent_out(found.loads, need.lab.id))
}

proof fn rerouted_is_possible(
  loads: [Load],
  shared: [Load],
  capacities: [Capacity],
  closed: [Text],
) {
  require shared.size == capacities.size
  require every i, backup in capacities { shared[i].has_calls_on(backup, closed) }
  claim are_possible(loads, capacities, closed)
    == are_rerouted(loads, shared, capacities.filter(it => closed.has(it.lab.id)))

  if loads.size != shared.size { return }
  prove every i, backup in capacities {
    loads[i].has_calls_on(backup, closed) == loads[i].has_calls_of(shared[i])
  }
}

proof fn grid_follows_loads(
  loads: [Load],
  shared: [Load],
  askers: [Capacity],
  limits: Limits,
  grid: Grid,
) {
  require are_limits_of(limits, shared, askers) and askers.all_distinct(it => it.lab.id)
  require loads.size == shared.size == grid.size
  require every load in shared { load.calls.all_distinct(it => it.lab.id) }
  require every i, load in loads {
    load.has_calls_of(shared[i]) and load.fits() and load.has_row(grid[i], askers)
  }

  claim limits.suit_backups(grid)
  claim every lab, it in askers { routing.cover(grid, lab) == sent_out(loads, it.lab.id) }
  claim limits.total_cover(grid) == askers.sum(it => sent_out(loads, it.lab.id))

  prove every i, load in loads {
    load.calls.all_distinct(it => it.lab.id)
      and grid[i].sum() <= limits.room[i]
      and every lab, samples in grid[i] { samples <= limits.promised[i][lab] }
  } by {
    same_calls(load, shared[i], limits.promised[i], askers)
    row_adds_up(load, grid[i], askers)
  }

  columns_add_up(loads, askers, grid)
}

proof fn loads_follow_grid(
  loads: [Load],
  shared: [Load],
  askers: [Capacity],
  limits: Limits,
  grid: Grid,
) {
  require are_limits_of(limits, shared, askers) and askers.all_distinct(it => it.lab.id)
  require loads.size == shared.size and limits.allow(grid)
  require every load in shared { load.calls.all_distinct(it => it.lab.id) }
  require every i, load in loads {
    load.has_calls_of(shared[i]) and load.takes_from(grid[i], askers)
  }

  claim are_rerouted(loads, shared, askers)
  claim every lab, it in askers { routing.cover(grid, lab) == sent_out(loads, it.lab.id) }
  claim limits.total_cover(grid) == askers.sum(it => sent_out(loads, it.lab.id))

  prove every i, load in loads {
    load.calls.all_distinct(it => it.lab.id) and load.has_row(grid[i], askers) and load.fits()
  } by {
    same_calls(load, shared[i], limits.promised[i], askers)
    takes_whole_row(load, grid[i], limits.promised[i], askers)
    row_adds_up(load, grid[i], askers)
  }

  columns_add_up(loads, askers, grid)
}

// ## One backup

proof fn same_calls(load: Load, shared: Load, promised: [Samples], askers: [Capacity]) {
  require load.has_calls_of(shared) and shared.has_promised(promised, askers)
  require shared.calls.all_distinct(it => it.lab.id)
  claim load.calls.all_distinct(it => it.lab.id) and load.has_promised(promised, askers)
}

proof fn takes_whole_row(load: Load, row: [Samples], promised: [Samples], askers: [Capacity]) {
  require load.takes_from(row, askers) and load.has_promised(promised, askers)
  require load.calls.all_distinct(it => it.lab.id) and askers.all_distinct(it => it.lab.id)
  require every lab, samples in row { samples <= promised[lab] }
  claim load.has_row(row, askers) and every call in load.calls { call.taken <= call.wanted }
}

proof fn row_adds_up(load: Load, row: [Samples], askers: [Capacity]) {
  require load.has_row(row, askers)
  require load.calls.all_distinct(it => it.lab.id) and askers.all_distinct(it => it.lab.id)
  claim row.sum() == load.calls.sum(call => if askers.any(it => it.lab.id == call.lab.id) {
    call.taken
  } else {
    0
  })

  if askers.size > 0 {
    row_adds_up(load, row[1..], askers[1..])
    only_call(load.calls, askers[0].lab.id)
  }
}

proof fn only_call(calls: [Call], id: Text) {
  require calls.all_distinct(it => it.lab.id)
  claim calls.filter(it => it.lab.id == id).sum(it => it.taken)
    == (calls.first_where(it => it.lab.id == id)?.taken else 0)
}

// ## One closed lab

proof fn columns_add_up(loads: [Load], askers: [Capacity], grid: Grid) {
  require loads.size == grid.size
  require every i, load in loads {
    load.calls.all_distinct(it => it.lab.id) and load.has_row(grid[i], askers)
  }

  claim every lab, it in askers { routing.cover(grid, lab) == sent_out(loads, it.lab.id) }
  claim range_list(0, askers.size).sum(lab => routing.cover(grid, lab))
    == askers.sum(it => sent_out(loads, it.lab.id))

  prove every lab, it in askers { routing.cover(grid, lab) == sent_out(loads, it.lab.id) } by {
    prove every i, load in loads { grid[i][lab] == load.share_of(it.lab.id) } by {
      only_call(load.calls, it.lab.id)
    }

    prove grid.map(row => Int(row.get(lab) else 0)) == loads.map(load => load.share_of(it.lab.id))
  }

  prove range_list(0, askers.size).map(lab => routing.cover(grid, lab))
    == askers.map(it => sent_out(loads, it.lab.id))
}
