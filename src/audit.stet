// Runs every check on a series of manifests, and reports each problem where it first appears.
import ./alignment { Alignment }
import ./finding { Finding }
import ./fraction { Fraction }
import ./gaps
import ./history { History }
import ./manifest { Manifest }
import ./outages { Coverage, Outage }
import ./stalls { Stalls }
import ./successors { Successors }

// How many there are of each finding.
type Tally = Map<Finding, Size>

fn copies(tally: Tally, finding: Finding) -> Size { tally.get(finding) else 0 }

pub type Audit {
  pub readonly manifests: Size = 0,
  pub readonly problems: Size = 0,
  reported_gaps: Tally = Map(),
  successors: Successors = Successors(),
  alignment: Alignment = Alignment(),
  history: History = History(),
  coverage: Coverage = Coverage(),
  stalls: Stalls,
}

// `delay` is how far behind the live edge a player is, whatever the manifests suggest.
pub fn Audit.new(delay: Fraction? = none) -> Audit { Audit { stalls: Stalls(delay) } }

// A gap stays in every refresh until it leaves the window, so this keeps only the new ones. They're
// counted, since a timeline that loops has several overlaps that read the same.
fn new_gaps(edit reported: Tally, found: [Finding]) -> List<Finding> {
  // In all, each is reported as many times as any one manifest has had it.
  claim every gap: Finding {
    copies(reported, gap) == copies(old reported, gap) + result.count_of(gap)
  }

  claim every gap: Finding {
    copies(reported, gap) == max(copies(old reported, gap), found.count_of(gap))
  }

  var seen = Tally(), fresh = List<Finding>()
  for done, finding in found {
    invariant every gap: Finding { copies(seen, gap) == found[..done].count_of(gap) }

    count = copies(seen, finding) + 1
    seen[finding] = count
    if count > copies(reported, finding) {
      reported[finding] = count
      fresh.push(finding)
    }
  }

  fresh
}

// A gap between two manifests may also be one that a single manifest has, before or after.
fn without_known_gaps(edit reported: Tally, found: [Finding]) -> List<Finding> {
  claim every each in found {
    result.has(each) or (each.kind is :gap and copies(old reported, each) > 0)
  }

  claim every gap: Finding {
    result.has(gap) or copies(reported, gap) == copies(old reported, gap)
  }

  claim every gap: Finding { copies(reported, gap) >= copies(old reported, gap) }
  claim every each in found { each.kind is not :gap or copies(reported, each) > 0 }

  var fresh = List<Finding>()
  for finding in found {
    if finding.kind is :gap {
      if copies(reported, finding) > 0 { continue }
      reported[finding] = 1
    }

    fresh.push(finding)
  }

  fresh
}

// Describes an outage, unless it has been reported as a gap or is among the levels' `changes`.
fn outage_finding(
  outage: Outage,
  trusted_start: Fraction?,
  reported: Tally,
  changes: [Finding],
) -> Finding? {
  proved require outage.ended.precedes(outage.resumed)
  claim if result is some(found) {
    found.kind is :gap | :note
  } else {
    (any each in changes { each.kind is :gap | :note })
      or any known, _ in reported { copies(reported, known) > 0 }
  }

  Outage { ended, resumed, carried_on, .. } = outage
  found = try gaps.unseen(outage.subject(), ended, resumed, trusted_start)
  gap = try gaps.discontinuity(outage.subject(), ended, resumed)
  is_in_levels = changes.any(each => {
    has_same_times = each.detail == found.detail or each.detail == gap.detail
    (each.kind is :gap | :note) and (has_same_times or carried_on.has(each.subject))
  })

  is_known = reported.any((each, count) => count > 0 and each.detail == gap.detail)
  if is_in_levels or is_known { none } else { found }
}

fn add_outages(
  edit changes: List<Finding>,
  outages: [Outage],
  trusted_start: Fraction?,
  reported: Tally,
) {
  proved require every outage in outages { outage.ended.precedes(outage.resumed) }
  claim every each in old changes { changes.has(each) }
  claim outages.is_empty()
    or (any each in changes { each.kind is :gap | :note })
    or any known, _ in reported { copies(reported, known) > 0 }

  for outage in outages {
    if outage_finding(outage, trusted_start, reported, changes) is some(found) {
      changes.push(found)
    }
  }
}

// Returns what's new in the next manifest.
pub fn Audit.add(edit self, name: Str, manifest: Manifest) -> List<Finding> {
  // A gap or an overlap is only left out if an earlier call returned it.
  claim every gap in gaps.find(manifest, old @successors) {
    result.has(gap) or copies(old @reported_gaps, gap) > 0
  }

  claim every gap: Finding {
    result.has(gap) or copies(@reported_gaps, gap) == copies(old @reported_gaps, gap)
  }

  // Nothing that the other checks find is left out, unless it's such a gap.
  claim any Alignment.add(manifest: checked) returned found {
    identical(checked, manifest) and every each in found { result.has(each) }
  }

  claim any Stalls.add(manifest: checked) returned found {
    identical(checked, manifest) and every each in found { result.has(each) }
  }

  claim any History.add(manifest: checked) returned found {
    identical(checked, manifest) and every each in found {
      result.has(each) or (each.kind is :gap and copies(old @reported_gaps, each) > 0)
    }
  }

  // A live stream's outage never passes in silence: if no gap has been reported, there's a note.
  claim any Coverage.add(manifest: checked) returned _ { identical(checked, manifest) }
  claim every Coverage.add returned found {
    if manifest.has_been_live
        and found.size > 0
        and every gap: Finding { copies(@reported_gaps, gap) == 0 } {
      any each in result { each.kind is :note }
    }
  }

  claim @problems == old @problems + result.count(found => found.kind is not :note)

  var findings = new_gaps(edit @reported_gaps, gaps.find(manifest, @successors))
  @successors.remember(manifest)
  findings.append(@alignment.add(manifest))

  trusted_start = @history.trusted_window_start(manifest)
  var changes = @history.add(name, manifest)
  outages = @coverage.add(manifest)
  if manifest.has_been_live {
    add_outages(edit changes, outages, trusted_start, @reported_gaps)
  }

  findings.append(without_known_gaps(edit @reported_gaps, changes))
  findings.append(@stalls.add(name, manifest))

  @manifests += 1
  @problems += findings.count(found => found.kind.is_problem)
  findings
}
