// Shows that the lines which are handed out are allowed, and that the plan comes true.
part of gap_plan

spec fn are_handed_out(lines: [Line], offers: [Offer], gaps: [Need]) -> Bool {
  have_no_repeats(lines)
    and (every gap in gaps { added_for(lines, gap.lab.id) <= gap.uncovered })
    and every line in lines {
      any gap in gaps {
        any offer in offers { line.joins(gap.lab, gap.daily, offer.backup) }
      }
    }
}

spec fn are_needs_of(needs: [Need], capacities: [Capacity], closed: [Text]) -> Bool {
  needs.all_distinct(need => need.lab.id) and every need in needs {
    need.uncovered >= 0
      and closed.has(need.lab.id)
      and any it in capacities { it.lab == need.lab and it.daily == need.daily }
  }
}

proof fn handed_out_is_allowed(
  lines: [Line],
  offers: [Offer],
  gaps: [Need],
  needs: [Need],
  capacities: [Capacity],
  given: Circumstances,
) {
  require are_handed_out(lines, offers, gaps) and are_needs_of(needs, capacities, given.closed)
  require every gap in gaps { needs.has(gap) and not given.unstaffed.has(gap.lab.id) }
  require every it in offers {
    capacities.has(it.backup) and given.availability(it.backup.lab.id) == :available
  }

  claim are_allowed(lines, capacities, given)
  claim every need in needs { added_for(lines, need.lab.id) <= need.uncovered }
}

proof fn plan_comes_true(
  found: TestPlan,
  trial: Outcome,
  after: List<Capacity>,
  capacities: [Capacity],
  closed: [Text],
) {
  require after.size == capacities.size and are_overbookings(found.overbooked, after, found.lines)
  require every i, before in capacities { has_accepted(after[i], before, found.lines) }
  require trial.is_right_for(after, closed)
  require found.uncovered == trial.needs.sum(need => need.uncovered)
  claim found.comes_true(capacities, closed)
}
