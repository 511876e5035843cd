// Leaves the smallest problems out of a report. It comes after the checks, which never see it, so
// it can't change what they find.
import ./finding { Finding }
import ./fraction { Fraction }

pub type Tolerance { limit: Fraction?, pub readonly tolerated: Size = 0 }

// With no limit, nothing is tolerated.
pub fn Tolerance.new(limit: Fraction?) -> Tolerance { Tolerance { limit } }

spec fn is_small(found: Finding, limit: Fraction?) -> Bool {
  (some(size), some(most)) = (found.size, limit) else return false
  found.kind is not :note and (size.precedes(most) or size.has_value(most.top(), most.bottom()))
}

fn is_within(found: Finding, limit: Fraction?) -> Bool {
  claim result == is_small(found, limit)

  found.kind.is_problem
    and found.size is some(size)
    and limit is some(most)
    and not most.is_before(size)
}

// Returns the findings to print, and counts the others.
pub fn Tolerance.sift(edit self, take findings: List<Finding>) -> List<Finding> {
  // Just the small problems are left out, and the rest keep their words and their order.
  claim result == (old findings).filter(found => not is_small(found, @limit))
  claim @limit == old @limit

  // Nothing is hidden if it has no size, or is larger than the limit by any amount.
  claim every found in old findings {
    result.has(found)
      or (found.size is some(size)
        and @limit is some(most)
        and size.top() * most.bottom() <= most.top() * size.bottom())
  }

  // Each problem is either printed or counted.
  claim result.count(found => found.kind is not :note) + @tolerated
    == (old findings).count(found => found.kind is not :note) + old @tolerated

  count = findings.size
  findings.retain(found => not is_within(found, @limit))
  @tolerated += count - findings.size
  findings
}
