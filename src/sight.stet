// Which of the accepted warnings a change's builds can say anything about.
import ./comparison { charged, Entry, given_by }
import ./names { Name }

// The platforms that have built a change, and those that built its base.
pub data Sight { built_change: [Name], built_base: [Name] }

// Nobody reports a warning that only retired platforms gave, so its absence is no sign that it
// moved. But a platform that didn't build the base may be their successor, and give any warning.
pub fn Sight.reaches(self, entry: Entry) -> Bool {
  @built_change.any(platform => entry.platforms.has(platform) or not @built_base.has(platform))
}

pub spec fn Sight.among(self, entries: [Entry]) -> [Entry] {
  entries.filter(entry => @reaches(entry))
}

// Returns the entries that are in sight, and the rest.
pub fn Sight.split(self, take entries: List<Entry>) -> (List<Entry>, List<Entry>) {
  claim result.0 == @among(old entries)
  claim every entry in old entries { @reaches(entry) or result.1.has(entry) }
  claim every name: Name {
    charged(result.0, name) + charged(result.1, name) == charged(old entries, name)
      and given_by(result.0, name) + given_by(result.1, name) == given_by(old entries, name)
  }

  var in_sight = List<Entry>(), rest = List<Entry>()
  for at, entry in take entries {
    invariant in_sight == @among((old entries)[..at])
    invariant every earlier in (old entries)[..at] { @reaches(earlier) or rest.has(earlier) }
    invariant every name: Name {
      charged(in_sight, name) + charged(rest, name) == charged((old entries)[..at], name)
        and given_by(in_sight, name) + given_by(rest, name) == given_by((old entries)[..at], name)
    }

    if @reaches(entry) { in_sight.push(entry) } else { rest.push(entry) }
  }

  (in_sight, rest)
}
