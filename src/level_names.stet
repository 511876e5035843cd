// Names each level the same way in every manifest. Representation ids should be unique in a Period,
// but some packagers start again in each set. The first set to use an id then keeps it, wherever
// that set goes, and the others' levels are named after their sets.
import ./manifest { Manifest, Origin }

// The set that last had the plain id, and whether another has ever used it at the same time.
data Owner { set: Text, is_shared: Bool = false }

// By the ids of the Period and the Representation.
pub type LevelNames { owners: Map<(Text, Text), Owner> }

pub fn LevelNames.new() -> LevelNames { LevelNames { owners: Map() } }

// `sets` are those that use the level's id in this manifest's Period.
pub fn LevelNames.name(self, period: Str, origin: Origin, sets: [Text]) -> Text {
  owner = @owners.get((period, origin.id)) else Owner { set: sets[0] }

  // An id that has never been shared is enough by itself, even if its set is relabeled.
  is_plain = origin.set == owner.set or (sets.size == 1 and not owner.is_shared)
  if is_plain { origin.id } else { "{origin.id} (set {origin.set})" }
}

pub fn LevelNames.remember(edit self, manifest: Manifest) {
  for period in manifest.periods {
    for level in period.levels {
      Origin { set, id } = level.origin
      edit owner = @owners.get_or_insert((period.id, id), Owner { set })
      if level.id == id { owner.set = set } else { owner.is_shared = true }
    }
  }
}
