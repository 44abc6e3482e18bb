// What's claimed of a plan.
part of gap_plan

// ## The lines

// It raises this backup's promise to this asker, within the figures of both.
pub spec fn Line.joins(self, asker: LabCard, daily: Int, backup: Capacity) -> Bool {
  promised = backup.promises.first_where(it => it.lab.id == asker.id)?.samples else 0
  @asker == asker
    and @daily == daily
    and @backup == backup.lab
    and @adds > 0
    and @total == promised + @adds
    and @total <= min(daily, backup.spare)
}

// A closed lab asks an open one that isn't left out, and someone can sign in at both.
pub spec fn Circumstances.allow(self, asker_id: Text, backup_id: Text) -> Bool {
  @closed.has(asker_id)
    and not (@closed.has(backup_id) or @left_out.has(backup_id))
    and not (@unstaffed.has(asker_id) or @unstaffed.has(backup_id))
}

pub spec fn have_no_repeats(lines: [Line]) -> Bool {
  lines.all_distinct(line => (line.asker.id, line.backup.id))
}

pub spec fn are_allowed(lines: [Line], capacities: [Capacity], given: Circumstances) -> Bool {
  have_no_repeats(lines) and every line in lines {
    given.allow(line.asker.id, line.backup.id) and any asker in capacities {
      any backup in capacities { line.joins(asker.lab, asker.daily, backup) }
    }
  }
}

pub spec fn added_for(lines: [Line], lab_id: Text) -> Int {
  lines.filter(line => line.asker.id == lab_id).sum(line => line.adds)
}

pub spec fn are_within_gaps(lines: [Line], capacities: [Capacity], closed: [Text]) -> Bool {
  opaque
  any today: Outcome {
    today.is_right_for(capacities, closed)
      and every need in today.needs { added_for(lines, need.lab.id) <= need.uncovered }
  }
}

// ## With every line accepted

// `after` has the same figures, a promise for each of its lines, and its other promises as they
// were.
pub spec fn has_accepted(after: Capacity, before: Capacity, lines: [Line]) -> Bool {
  theirs = lines.filter(line => line.backup.id == before.lab.id)
  has_figures =
    after.lab == before.lab and after.daily == before.daily and after.spare == before.spare
  has_new = every line in theirs {
    any it in after.promises { line.becomes(it) }
  }

  has_old = every it in before.promises {
    after.promises.has(it) or any line in theirs { line.asker.id == it.lab.id }
  }

  has_no_others = every it in after.promises {
    before.promises.has(it) or any line in theirs { line.becomes(it) }
  }

  has_figures
    and has_new
    and has_old
    and has_no_others
    and after.promises.all_distinct(it => it.lab.id)
}

pub spec fn Line.becomes(self, promise: Reliance) -> Bool {
  promise.lab == @asker and promise.samples == @total and promise.daily == @daily
}

pub spec fn are_overbookings(found: [Overbooking], after: [Capacity], lines: [Line]) -> Bool {
  over = after.filter(it => {
    it.promises.sum(promise => promise.samples) > it.spare
      and any line in lines { line.backup.id == it.lab.id }
  })

  found.size == over.size and every i, it in found {
    it.backup_id == over[i].lab.id and it.counting == over[i].promises.map(promise => promise.lab)
  }
}

// Once each backup has accepted its lines, the same trial leaves as many uncovered as the plan
// says.
pub spec fn TestPlan.comes_true(self, capacities: [Capacity], closed: [Text]) -> Bool {
  opaque
  any after: List<Capacity> {
    after.size == capacities.size
      and (every i, before in capacities { has_accepted(after[i], before, @lines) })
      and are_overbookings(@overbooked, after, @lines)
      and any trial: Outcome {
        trial.is_right_for(after, closed) and @uncovered == trial.needs.sum(need => need.uncovered)
      }
  }
}
