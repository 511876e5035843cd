// Audits a series of documents for the other tests. The manifests are named m1, m2 and so on.
import ./audit { Audit }
import ./finding { Finding }
import ./fraction { Fraction }
import ./mpd

// Returns each manifest's findings, and checks that all but the notes are counted as problems.
pub fn findings_in(documents: [Text], delay: Fraction? = none) -> List<List<Finding>> {
  var reader = mpd.Reader(), audit = Audit(delay), findings = List<List<Finding>>()
  for index, document in documents {
    findings.push(audit.add("m{index + 1}", reader.read_next(document)))
  }

  expect audit.problems == findings.sum(each => each.count(found => found.kind is not :note))
  findings
}

pub fn as_lines(findings: [List<Finding>]) -> List<Text> {
  var lines = List<Text>()
  for index, own in findings { lines.append(own.map(found => "m{index + 1}: {found}")) }
  lines
}

pub fn report(documents: [Text], delay: Fraction? = none) -> List<Text> {
  as_lines(findings_in(documents, delay))
}
