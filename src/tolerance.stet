// Leaves the smallest problems out of a report. It comes after the checks, which never see it, so
// it can't change what they find.
import ./finding { Finding }
import ./fraction { Fraction }

pub type Tolerance { limit: Fraction?, pub readonly tolerated: Size = 0 }

// With no limit, nothing is tolerated.
pub fn Tolerance.new(limit: Fraction?) -> Tolerance { Tolerance { limit } }

fn is_within(found: Finding, limit: Fraction?) -> Bool {
  found.kind.is_problem
    and found.size is some(size)
    and limit is some(most)
    and not most.is_before(size)
}

// Returns the findings to print, and counts the others.
pub fn Tolerance.sift(edit self, take findings: List<Finding>) -> List<Finding> {
  count = findings.size
  findings.retain(found => not is_within(found, @limit))
  @tolerated += count - findings.size
  findings
}
