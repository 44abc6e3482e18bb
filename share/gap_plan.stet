// Who should ask whom, to close a trial's gaps in one test. This works on plain values.
//
// A lab with a gap already sends all that it may to any backup that could take more. So a new
// promise only helps by as much room as its backup can find, and it helps any such lab alike. The
// plan therefore finds the room first, and then hands it out.
part proofs/plan_is_sound
part specs/sound_plan

import json { Json }
import ./closure { Need, Outcome }
import ./matching
import ./network { Capacity, LabCard, Reliance, Samples }
import ./routing { Grid, Limits }

// These are labs' ids. Nobody can sign in at the `unstaffed` ones.
pub data Circumstances { closed: List<Text>, left_out: List<Text>, unstaffed: List<Text> }

// Whether a lab can be asked. Leaving one out makes no difference if nobody can sign in there.
type Availability = closed | available | left_out | unstaffed

fn Circumstances.availability(self, lab_id: Str) -> Availability {
  if @closed.has(lab_id) { return :closed }
  if @unstaffed.has(lab_id) { return :unstaffed }
  if @left_out.has(lab_id) { :left_out } else { :available }
}

// `asker`, which runs `daily` samples, should ask `backup` for a new `total`. That `adds` to any
// promise that it has from them.
pub data Line { asker: LabCard, daily: Samples, backup: LabCard, total: Samples, adds: Int }

// A backup that would have promised more than it has to spare, and all the labs counting on it.
pub data Overbooking { backup_id: Text, counting: List<LabCard> }

pub type Cause = asker_unstaffed | backup_left_out | backup_unstaffed | no_room

// Why some samples would stay uncovered. `labs` can't ask, or have the room that they'd fit in.
pub data Reason { key cause: Cause, samples: Int, labs: List<LabCard> }

// All but the lines say how things would stand with every line accepted.
pub data TestPlan {
  key test: Text,
  lines: List<Line>,
  overbooked: List<Overbooking>,
  uncovered: Int,
  reasons: List<Reason>,
}

pub Line is Json
pub Overbooking is Json
pub Cause is Json
pub Reason is Json
pub TestPlan is Json

// The other labs counting on a line's backup, or none if the line isn't marked.
pub fn TestPlan.mark(self, line: Line) -> List<LabCard>? {
  overbooking = try @overbooked.first_where(it => it.backup_id == line.backup.id)
  overbooking.counting.filter(lab => lab.id != line.asker.id)
}

// `capacities` has every lab that lists the test.
pub fn plan(test: Str, capacities: [Capacity], given: Circumstances) -> TestPlan {
  proved require network.has_no_repeats(capacities)
  claim result.test == test
  claim are_allowed(result.lines, capacities, given)
  claim are_within_gaps(result.lines, capacities, given.closed)
  claim result.comes_true(capacities, given.closed)

  today = closure.outcome(capacities, given.closed)
  (lines, reasons) = close_gaps(today, capacities, given)
  after = capacities.map(backup => with_accepted(backup, lines))
  trial = closure.outcome(after, given.closed)
  found = TestPlan {
    test,
    lines,
    overbooked: overbooked(after, lines),
    uncovered: trial.uncovered(),
    reasons,
  }

  proof plan_comes_true(found, trial, after, capacities, given.closed)
  found
}

fn close_gaps(
  today: Outcome,
  capacities: [Capacity],
  given: Circumstances,
) -> (List<Line>, List<Reason>) {
  proved require network.has_no_repeats(capacities)
  proved require closure.are_possible(today.loads, capacities, given.closed)
  proved require are_needs_of(today.needs, capacities, given.closed)
  claim are_allowed(result.0, capacities, given)
  claim every need in today.needs { added_for(result.0, need.lab.id) <= need.uncovered }

  (limits, sent) = today.as_routing(capacities, given.closed)
  var search = Search { limits, sent }
  gaps = today.needs.filter(need => need.uncovered > 0 and not given.unstaffed.has(need.lab.id))
  var wanted = gaps.sum(gap => gap.uncovered)
  offers = search.find_room(capacities, given, :available, edit wanted)
  lines = hand_out(offers, gaps)
  proof handed_out_is_allowed(lines, offers, gaps, today.needs, capacities, given)

  // The search goes on through the labs that can't be asked, only to say what's in the way.
  at_left_out = search.find_room(capacities, given, :left_out, edit wanted)
  at_unstaffed = search.find_room(capacities, given, :unstaffed, edit wanted)
  reasons = [
    cannot_ask(today.needs.filter(need => need.uncovered > 0 and given.unstaffed.has(need.lab.id))),
    would_fit(:backup_left_out, at_left_out),
    would_fit(:backup_unstaffed, at_unstaffed),
    Reason { cause: :no_room, samples: wanted, labs: [] },
  ]

  (lines, reasons.filter(reason => reason.samples > 0))
}

fn cannot_ask(gaps: [Need]) -> Reason {
  labs = gaps.map(gap => copy gap.lab)
  Reason { cause: :asker_unstaffed, samples: gaps.sum(gap => gap.uncovered), labs }
}

fn would_fit(cause: Cause, offers: [Offer]) -> Reason {
  labs = offers.map(offer => copy offer.backup.lab)
  Reason { cause, samples: offers.sum(offer => offer.samples), labs }
}

fn overbooked(after: [Capacity], lines: [Line]) -> List<Overbooking> {
  claim are_overbookings(result, after, lines)

  after
    .filter(it => it.promised() > it.spare and lines.any(line => line.backup.id == it.lab.id))
    .map(it => Overbooking { backup_id: it.lab.id, counting: it.promises.map(one => copy one.lab) })
}

// ## Finding room

// A trial's routing, with a row for each lab in `capacities`. Room that's found is taken out of it.
type Search { limits: Limits, sent: Grid }
  claim @limits.suit_backups(@sent)

data Offer { backup: Capacity, samples: Int }

// Finds room at the labs that have this availability, and leaves in `wanted` what it couldn't find.
fn Search.find_room(
  edit self,
  capacities: [Capacity],
  given: Circumstances,
  availability: Availability,
  edit wanted: Int,
) -> List<Offer> {
  proved require wanted >= 0 and capacities.all_distinct(it => it.lab.id)
  claim wanted >= 0 and result.all_distinct(it => it.backup.lab.id)
  claim every it in result {
    capacities.has(it.backup) and given.availability(it.backup.lab.id) == availability
  }

  rows = List
    .filled_by(capacities.size, row => row)
    .filter(row => given.availability(capacities[row].lab.id) == availability)
    .sorted_by(row => matching.rank(capacities[row]))

  room_before = copy @limits.room
  for row in rows {
    invariant wanted >= 0 and @limits.suit_backups(@sent)

    unpromised = max(0, capacities[row].spare - capacities[row].promised())
    wanted -= @limits.set_aside(edit @sent, [row], min(wanted, unpromised))
  }

  wanted -= @limits.set_aside(edit @sent, rows, wanted)
  rows
    .filter(row => @limits.room[row] < room_before[row])
    .map(row => Offer { backup: capacities[row], samples: room_before[row] - @limits.room[row] })
}

// ## Handing it out

// Fills each gap before the next, which makes few lines.
fn hand_out(offers: [Offer], gaps: [Need]) -> List<Line> {
  proved require offers.all_distinct(it => it.backup.lab.id) and gaps.all_distinct(it => it.lab.id)
  proved require every gap in gaps { gap.uncovered > 0 }
  claim are_handed_out(result, offers, gaps)

  var unused = offers.map(offer => offer.samples), lines = List<Line>()
  for done, gap in gaps {
    invariant are_handed_out(lines, offers, gaps[..done])

    lines.extend(lines_for(gap, offers, edit unused))
  }

  lines
}

fn lines_for(gap: Need, offers: [Offer], edit unused: List<Int>) -> List<Line> {
  proved require offers.all_distinct(it => it.backup.lab.id) and gap.uncovered > 0
  claim result.sum(line => line.adds) <= gap.uncovered
    and result.all_distinct(line => line.backup.id)
  claim every line in result {
    any offer in offers { line.joins(gap.lab, gap.daily, offer.backup) }
  }

  var short = gap.uncovered, lines = List<Line>()
  for i, offer in offers {
    invariant 0 <= short == gap.uncovered - lines.sum(line => line.adds)
    invariant every line in lines {
      any j in 0..i { line.joins(gap.lab, gap.daily, offers[j].backup) }
    }

    promised = offer.backup.promised_to(gap.lab.id)
    adds = min(min(short, unused[i]), min(gap.daily, offer.backup.spare) - promised)
    if adds <= 0 { continue }
    (asker, backup) = (gap.lab, offer.backup.lab)
    lines.push(Line { asker, daily: gap.daily, backup, total: promised + adds, adds })
    short -= adds
    unused[i] -= adds
  }

  lines
}

// A backup as it would be once it had accepted its lines. A trial doesn't look at a promise's date.
fn with_accepted(backup: Capacity, lines: [Line]) -> Capacity {
  proved require backup.promises.all_distinct(it => it.lab.id) and have_no_repeats(lines)
  claim has_accepted(result, backup, lines)

  theirs = lines.filter(line => line.backup.id == backup.lab.id)
  kept = backup.promises.filter(promise => theirs.all(line => line.asker.id != promise.lab.id))
  made = theirs.map(line => Reliance {
    lab: line.asker,
    samples: line.total,
    daily: line.daily,
    since: backup.updated,
  })

  Capacity { ..backup, promises: kept + made }
}
