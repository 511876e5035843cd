// Counts the gaps and overlaps that have been reported, so that no later manifest repeats them.
import ./finding

// How many there are of each finding.
pub type Tally = Map<finding.Finding, Size>

pub fn copies(tally: Tally, finding: finding.Finding) -> Size { tally.get(finding) else 0 }

// A gap stays in every refresh until it leaves the window, so this keeps only the new ones. They're
// counted, since a timeline that loops has several overlaps that read the same.
pub fn new_gaps(edit reported: Tally, found: [finding.Finding]) -> List<finding.Finding> {
  // In all, each is reported as many times as any one manifest has had it.
  claim every gap: finding.Finding {
    copies(reported, gap) == copies(old reported, gap) + result.count_of(gap)
  }

  claim every gap: finding.Finding {
    copies(reported, gap) == max(copies(old reported, gap), found.count_of(gap))
  }

  var seen = Tally(), fresh = List<finding.Finding>()
  for done, finding in found {
    invariant every gap: finding.Finding { copies(seen, gap) == found[..done].count_of(gap) }

    count = copies(seen, finding) + 1
    seen[finding] = count
    if count > copies(reported, finding) {
      reported[finding] = count
      fresh.push(finding)
    }
  }

  fresh
}

// A gap between two manifests may also be one that a single manifest has, before or after.
pub fn without_known_gaps(edit reported: Tally, found: [finding.Finding]) -> List<finding.Finding> {
  claim every each in found {
    result.has(each) or (each.kind is :gap and copies(old reported, each) > 0)
  }

  claim every gap: finding.Finding {
    result.has(gap) or copies(reported, gap) == copies(old reported, gap)
  }

  claim every gap: finding.Finding { copies(reported, gap) >= copies(old reported, gap) }
  claim every each in found { each.kind is not :gap or copies(reported, each) > 0 }

  var fresh = List<finding.Finding>()
  for finding in found {
    if finding.kind is :gap {
      if copies(reported, finding) > 0 { continue }
      reported[finding] = 1
    }

    fresh.push(finding)
  }

  fresh
}
