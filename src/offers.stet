// Holds each level to what was last promised of it, however long ago. ledger.stet does that for the
// times of its segments.
import ./address { Resource }
import ./finding { Finding }
import ./fraction { Fraction }
import ./manifest { Level, Manifest, Period, ResourceList }

// A segment's address, and the manifest that last listed it.
data Listed { resource: Resource, name: Text }

// A template's addresses are among its terms, but a list has one for each number.
type Files = Map<i128, Listed>

spec fn keeps_files(files: Files, list: ResourceList) -> Bool {
  every index, now in list.resources {
    if files.get(list.first_number + index) is some(was) { was.resource == now }
  }
}

// Describes the first segment of the list that had another address.
fn changed_file(files: Files, list: ResourceList) -> Text? {
  claim (result is none) == keeps_files(files, list)

  for index, now in list.resources {
    number = list.first_number + index
    if files.get(number) is some(was) and was.resource != now {
      return "segment {number} is {now}, but {was.resource} in {was.name}"
    }
  }

  none
}

fn remember_files(edit files: Files, name: Str, list: ResourceList) {
  // Each listed address is remembered, and no other is forgotten.
  claim every index, resource in list.resources {
    files.get(list.first_number + index)?.resource == resource
  }

  claim every number: i128 {
    list.first_number <= number < list.first_number + list.resources.size
      or files.get(number) == (old files).get(number)
  }

  for index, resource in list.resources {
    files[list.first_number + index] = Listed { resource, name }
  }
}

// What the manifest with this name said of a level. `aired` is when the last segment starts that
// its forecast had put out. `files` also has the segments that only earlier manifests listed.
data Offer {
  name: Text = "",
  terms: Map<Text, Text> = Map(),
  aired: Fraction? = none,
  files: Files = Map(),
}

fn Offer.changed_terms(self, level: Level) -> List<Text> {
  Set.of(@terms.keys() + level.terms.keys()).filter_map(term => {
    (was, now) = (@terms.get(term), level.terms.get(term))
    if was == now { return none }
    "{term} is {now else "absent"}, but {was else "absent"} in {@name}"
  })
}

// The ledger lets a forecast be cut short, but players may already have had some of its segments.
fn Offer.changed_forecast(self, period: Period, level: Level) -> Text? {
  (aired, end) = (try @aired, try level.end())
  if aired.is_before(end) or period.is_over_by(aired) { return none }
  "ending at {end}, but a segment at {aired} was out in {@name}"
}

// By the ids of the Period and the level.
pub type Offers { latest: Map<(Text, Text), Offer> = Map() }

pub fn Offers.new() -> Offers { Offers {} }

// Returns the promises that the level breaks.
pub fn Offers.changes(self, period: Period, level: Level) -> List<Finding> {
  claim every found in result { found.kind is :changed }
  claim if @latest.get((period.id, level.id)) is some(known) and level.addresses is :list(listed) {
    keeps_files(known.files, listed) or result.size > 0
  }

  offer = @latest.get((period.id, level.id)) else return []
  var details = offer.changed_terms(level)
  if level.addresses is :list(list) and changed_file(offer.files, list) is some(detail) {
    details.push(detail)
  }

  if offer.changed_forecast(period, level) is some(detail) { details.push(detail) }
  details.map(detail => Finding { kind: :changed, subject: period.title_of(level), detail })
}

pub fn Offers.remember(edit self, name: Str, manifest: Manifest) {
  for period in manifest.periods {
    for level in period.levels {
      edit offer = @latest.get_or_insert((period.id, level.id), Offer {})
      offer.name = name
      offer.aired = manifest.last_aired(level)
      offer.terms = level.terms
      if level.addresses is :list(list) { remember_files(edit offer.files, name, list) }
    }
  }
}
