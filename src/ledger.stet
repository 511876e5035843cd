// Follows one level's segments from each manifest to the next.
import ./finding { Finding, Kind }
import ./promises { Fate, Listing, Promise }
import ./spans { Key, Span }

// It has the latest promise for every segment that was ever listed, in order of key. So a segment
// that leaves the window and comes back at another time is still noticed.
pub type Ledger { is_by_time: Bool, promised: Listing = [] }

pub fn Ledger.new(is_by_time: Bool) -> Ledger { Ledger { is_by_time } }

// Neighboring segments that share a finding. `detail` describes the first of them, and `last`
// is none if they never end.
data Stretch { kind: Kind, first: Key, last: Key?, to: Key, detail: Text }

fn Stretch.new(span: Span<Promise>, from: Key, to: Key, kind: Kind, take detail: Text) -> Stretch {
  Stretch { kind, first: from, last: span.key_at(to - 1), to, detail }
}

fn add_stretch(edit stretches: List<Stretch>, take next: Stretch) {
  if edit stretches.last() is some(last) and last.kind == next.kind and last.to == next.first {
    last.last = next.last
    last.to = next.to
  } else {
    stretches.push(next)
  }
}

fn Ledger.describe(self, stretch: Stretch) -> Text {
  prefix = if @is_by_time { "t=" } else { "" }
  segments = match stretch.last {
    none => "segments {prefix}{stretch.first} onward"
    some(last) if last == stretch.first => "segment {prefix}{last}"
    some(last) => "segments {prefix}{stretch.first} to {prefix}{last}"
  }

  "{segments}: {stretch.detail}"
}

fn change(before: Span<Promise>, from: Key, to: Key, listed: Listing, index: Size) -> Stretch {
  was = promises.timing(before, from)
  now = promises.closest_timing(listed, index, from)
  source = before.label.edition.name
  var stretch = if not was.start.equals(now.start) {
    Stretch(before, from, to, :moved, "starting at {now.start}, but at {was.start} in {source}")
  } else if not was.duration.equals(now.duration) {
    Stretch(before, from, to, :resized, "{now.duration} long, but {was.duration} in {source}")
  } else {
    Stretch(before, from, to, :changed, "counted in other ticks than in {source}")
  }

  after = listed[index]
  if before.label.run.extent is :endless
      and after.label.run.extent is :endless
      and to >= min(before.to, after.to) {
    stretch.last = none
  }

  stretch
}

// Compares the level's next listing with what was promised, and then remembers it.
pub fn Ledger.add(edit self, subject: Str, take listed: Listing) -> List<Finding> {
  front = (listed.first() else return []).from
  reached = @promised.split_off(@promised.partition_point(span => span.to <= front))

  var stretches = List<Stretch>(), remembered = Listing()
  for before in reached {
    for Fate { from, to, outcome } in promises.fates(before, listed) {
      match outcome {
        :changed(index) => add_stretch(edit stretches, change(before, from, to, listed, index))
        :gone => remembered.push(Span { ..before, from, to })
      }
    }
  }

  remembered.append(listed)
  remembered.sort_by(span => span.from)
  @promised.append(remembered)
  stretches.map(stretch => Finding { kind: stretch.kind, subject, detail: @describe(stretch) })
}
