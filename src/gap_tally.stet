// Counts the gaps and overlaps that have been reported, so that no later manifest repeats them.
import ./finding { Finding, Hole }

// How many there are of each finding, and the holes that they're about.
pub type Tally { counts: Map<Finding, Size> = Map(), holes: Set<Hole> = Set() }
  claim every hole in @holes {
    any known, count in @counts { count > 0 and known.hole == hole }
  }

pub fn Tally.new() -> Tally { Tally {} }

pub fn copies(tally: Tally, finding: Finding) -> Size { tally.counts.get(finding) else 0 }

// Whether a gap with these times has been reported, for any Period or level.
pub fn Tally.has_hole(self, hole: Hole) -> Bool {
  claim if result {
    any known: Finding { copies(self, known) > 0 and known.hole == hole }
  }

  @holes.has(hole)
}

fn Tally.set(edit self, finding: Finding, count: Size) {
  proved require count > 0
  claim every each: Finding {
    copies(self, each) == if each == finding { count } else { copies(old self, each) }
  }

  @counts[finding] = count
  if finding.hole is some(hole) { @holes.add(hole) }
}

// A gap stays in every refresh until it leaves the window, so this keeps only the new ones. They're
// counted, since a timeline that loops has several overlaps that read the same.
pub fn new_gaps(edit reported: Tally, found: [Finding]) -> List<Finding> {
  // In all, each is reported as many times as any one manifest has had it.
  claim every gap: Finding {
    copies(reported, gap) == copies(old reported, gap) + result.count_of(gap)
  }

  claim every gap: Finding {
    copies(reported, gap) == max(copies(old reported, gap), found.count_of(gap))
  }

  var seen = Map<read Finding, Size>(), fresh = List<Finding>()
  for done, finding in found {
    invariant every gap: Finding { (seen.get(gap) else 0) == found[..done].count_of(gap) }

    edit count = seen.get_or_insert(finding, 0)
    count += 1
    if count > copies(reported, finding) {
      reported.set(finding, count)
      fresh.push(finding)
    }
  }

  fresh
}

// A gap between two manifests may also be one that a single manifest has, before or after.
pub fn without_known_gaps(edit reported: Tally, found: [Finding]) -> List<Finding> {
  claim every each in found {
    result.has(each) or (each.kind is :gap and copies(old reported, each) > 0)
  }

  claim every gap: Finding {
    result.has(gap) or copies(reported, gap) == copies(old reported, gap)
  }

  claim every gap: Finding { copies(reported, gap) >= copies(old reported, gap) }
  claim every each in found { each.kind is not :gap or copies(reported, each) > 0 }

  var fresh = List<Finding>()
  for finding in found {
    if finding.kind is :gap {
      if copies(reported, finding) > 0 { continue }
      reported.set(finding, 1)
    }

    fresh.push(finding)
  }

  fresh
}
