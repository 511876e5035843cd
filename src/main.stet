// continuity audit [--delay D] [--tolerance D] PATH...
// continuity at MOMENT PATH...
import cli
import io
import printf
import ./audit { Audit }
import ./captures { Operand }
import ./fraction { Fraction }
import ./lookup { Lookup, When }
import ./mpd
import ./tolerance { Tolerance }
import ./xml_time

// Audits successive MPEG-DASH manifests. Each path is a manifest, or a folder of them.
type Command =
  // report gaps, overlaps, rewritten history, stalls and levels that don't line up
  | audit(paths: Paths, AuditOptions)
  // list the segments needed at a moment, such as 12.5, 1001/30, PT1M or 2027-01-07T12:00:00Z
  | at(moment: Text, paths: Paths)

data AuditOptions {
  delay: Text?,      // how far behind the live edge a player is, such as 6 or PT6S
  tolerance: Text?,  // the largest gap, overlap or change of length to leave out, such as 0.01
}

Command is cli.Cli
AuditOptions is cli.Cli { delay as "--delay D", tolerance as "--tolerance D" }

type Paths = List<cli.File> where it.size > 0

// A report that's missing a manifest can't be trusted, so that outranks anything that it found.
fn exit_code(unreadable: Size, is_clean: Bool) -> u8 {
  claim (result == 0) == (unreadable == 0 and is_clean)
  claim (result == 1) == (unreadable == 0 and not is_clean)
  claim (result == 2) == (unreadable > 0)

  if unreadable > 0 { 2 } else if is_clean { 0 } else { 1 }
}

fn operands(paths: Paths) -> List<Operand> {
  paths.map(file => Operand { name: file.text(), path: file.path() })
}

// Ids and addresses come from the manifest, and could hold a line break or a terminal escape.
fn print(line: Str) { Console.print(printf.replace_control_chars(line)) }

fn read_length(option: Text?, complaint: LogLine) -> Fraction? {
  length = xml_time.parse_length(try option) else fail cli.invalid("continuity", complaint)
  length
}

fn run_audit(paths: Paths, options: AuditOptions) -> u8 {
  (delay, limit) = (
    read_length(options.delay, "the delay isn't seconds or a duration"),
    read_length(options.tolerance, "the tolerance isn't seconds or a duration"),
  ) catch e {
    return cli.report(e)
  }

  var audit = Audit(delay), tolerance = Tolerance(limit)
  unreadable = captures.each_manifest(operands(paths), (name, manifest) => {
    for finding in tolerance.sift(audit.add(name, manifest)) { print("{name}: {finding}") }
  })

  tolerated = tolerance.tolerated
  problems = audit.problems - tolerated
  var summary = "{problems.with_noun("problem")} in {audit.manifests.with_noun("manifest")}"
  if tolerated > 0 { summary += " ({tolerated.with_commas()} tolerated)" }
  if unreadable > 0 { summary += ", and {unreadable} more that couldn't be read" }
  print(summary)
  exit_code(unreadable, problems == 0)
}

fn list_segments(moment: Str, paths: Paths) -> u8 {
  when = When.parse(moment) else return cli.report(
    cli.invalid("continuity", "the moment isn't seconds, a duration or a date")
  )

  var lookup = Lookup(when)
  unreadable =
    captures.each_manifest(operands(paths), (name, manifest) => lookup.add(name, manifest))
  for line in lookup.report() { print(line) }
  exit_code(unreadable, lookup.is_playable())
}

fn main() -> u8 {
  // Whatever the command, it exits with 2 if a folder or a manifest couldn't be read.
  claim if captures.list failed _ or io.read failed _ or mpd.read failed _ { result == 2 }

  // So it does if it met a patch.
  claim if captures.refuse_patch failed _ { result == 2 }

  // Nothing is written, fetched or run.
  claim never uses files except [files.read]
  claim never uses network
  claim never uses programs

  command = cli.read<Command>("continuity") catch e { return cli.report(e) }
  match command {
    :audit(paths, options) => run_audit(paths, options)
    :at(moment, paths) => list_segments(moment, paths)
  }
}
