// Runs every check on a series of manifests, and reports each problem where it first appears.
import ./alignment { Alignment }
import ./finding { Finding }
import ./gaps
import ./history { History }
import ./manifest { Manifest }

pub type Audit {
  pub readonly manifests: Size = 0,
  pub readonly problems: Size = 0,
  was_live: Bool = false,
  known_gaps: Set<Finding> = Set(),  // A gap stays in every refresh until it leaves the window.
  alignment: Alignment = Alignment(),
  history: History = History(),
}

pub fn Audit.new() -> Audit { Audit {} }

// Returns what's new in the next manifest.
pub fn Audit.add(edit self, name: Str, manifest: Manifest) -> List<Finding> {
  @was_live = @was_live or manifest.is_live
  var findings = gaps.find(manifest, @was_live).filter(found => not @known_gaps.has(found))
  @known_gaps.extend(findings)
  findings.append(@alignment.add(manifest))
  findings.append(@history.add(name, manifest, @was_live))

  @manifests += 1
  @problems += findings.count(found => found.kind.is_problem)
  findings
}
