// Runs every check on a series of manifests, and reports each problem where it first appears.
import ./alignment { Alignment }
import ./finding { Finding }
import ./fraction { Fraction }
import ./gap_tally { Tally, copies, new_gaps, without_known_gaps }
import ./gaps
import ./history { History }
import ./manifest { Manifest }
import ./outages { Coverage }
import ./stalls { Stalls }
import ./successors { Successors }

pub type Audit {
  pub readonly manifests: Size = 0,
  pub readonly problems: Size = 0,
  reported_gaps: Tally = Tally(),
  successors: Successors = Successors(),
  alignment: Alignment = Alignment(),
  history: History = History(),
  coverage: Coverage = Coverage(),
  stalls: Stalls,
}

// `delay` is how far behind the live edge a player is, whatever the manifests suggest.
pub fn Audit.new(delay: Fraction? = none) -> Audit { Audit { stalls: Stalls(delay) } }

// Returns what's new in the next manifest.
pub fn Audit.add(edit self, name: Str, manifest: Manifest) -> List<Finding> {
  // A gap or an overlap is only left out if an earlier call returned it.
  claim every gap in gaps.find(manifest, old @successors) {
    result.has(gap) or copies(old @reported_gaps, gap) > 0
  }

  claim every gap: Finding {
    result.has(gap) or copies(@reported_gaps, gap) == copies(old @reported_gaps, gap)
  }

  // Nothing that the other checks find is left out, unless it's such a gap.
  claim any Alignment.add(manifest: checked) returned found {
    identical(checked, manifest) and every each in found { result.has(each) }
  }

  claim any Stalls.add(manifest: checked) returned found {
    identical(checked, manifest) and every each in found { result.has(each) }
  }

  claim any History.add(manifest: checked) returned found {
    identical(checked, manifest) and every each in found {
      result.has(each) or (each.kind is :gap and copies(old @reported_gaps, each) > 0)
    }
  }

  // A live stream's outage never passes in silence: if no gap has been reported, there's a note.
  claim any Coverage.add(manifest: checked) returned _ { identical(checked, manifest) }
  claim every Coverage.add returned found {
    if manifest.has_been_live
        and found.size > 0
        and every gap: Finding { copies(@reported_gaps, gap) == 0 } {
      any each in result { each.kind is :note }
    }
  }

  claim @problems == old @problems + result.count(found => found.kind is not :note)

  var findings = new_gaps(edit @reported_gaps, gaps.find(manifest, @successors))
  @successors.remember(manifest)
  findings.append(@alignment.add(manifest))

  trusted_start = @history.trusted_window_start(manifest)
  var changes = @history.add(name, manifest)
  @coverage.report_outages(edit changes, manifest, trusted_start, @reported_gaps)
  findings.append(without_known_gaps(edit @reported_gaps, changes))
  findings.append(@stalls.add(name, manifest))

  @manifests += 1
  @problems += findings.count(found => found.kind.is_problem)
  findings
}
