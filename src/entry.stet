// A warning on the accepted list, and ways to count those.
import ./names { Name }
import ./survey { Survey }
import ./warning { Warning }

// It stays charged to the same module wherever it moves.
pub data Entry { warning: Warning, platforms: List<Name>, charged_to: Name }

// A platform that gave it has built the change.
pub fn Entry.is_from_built(self, survey: Survey) -> Bool {
  @platforms.any(platform => survey.built.has(platform))
}

// A platform that gave it says `unchanged`, and so still gives it.
pub fn Entry.is_from_unchanged(self, survey: Survey) -> Bool {
  @platforms.any(platform => survey.unchanged.has(platform))
}

pub fn Entry.after_renames(self, renames: Map<Text, Text>) -> Entry {
  file = renames.get(@warning.file) else return self
  Entry { ..self, warning: Warning { ..@warning, file } }
}

pub spec fn charged(entries: [Entry], name: Name) -> Int {
  entries.count(entry => entry.charged_to == name)
}

pub spec fn given_by(entries: [Entry], platform: Name) -> Int {
  entries.count(entry => entry.platforms.has(platform))
}

pub fn count_by_module(entries: [Entry]) -> Map<Name, Size> {
  claim every name: Name { (result.get(name) else 0) == charged(entries, name) }
  claim every _, count in result { count > 0 }

  var counts = Map<Name, Size>()
  for at, entry in entries {
    invariant every name: Name { (counts.get(name) else 0) == charged(entries[..at], name) }

    counts.get_or_insert(entry.charged_to, 0) += 1
  }

  counts
}
