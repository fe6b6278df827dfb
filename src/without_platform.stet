// What it does to the accepted list when a platform is gone for good.
import ./entry { charged, Entry }
import ./names { Name }

// Each warning that another platform gave, with just this platform taken off it.
pub spec fn survivors(entries: [Entry], platform: Name) -> [Entry] {
  entries
    .filter(entry => entry.platforms.any(other => other != platform))
    .map(entry => Entry { ..entry, platforms: entry.platforms.filter(other => other != platform) })
}

// No other platform has lost a warning.
pub spec fn spares_others(before: [Entry], after: [Entry], platform: Name) -> Bool {
  every was in before {
    every other in was.platforms {
      other == platform
        or any entry in after { entry.warning == was.warning and entry.platforms.has(other) }
    }
  }
}

// Returns the list without the platform, and the warnings that have left it.
pub fn take_off(entries: [Entry], platform: Name) -> (List<Entry>, List<Entry>) {
  claim result.0 == survivors(entries, platform) and spares_others(entries, result.0, platform)
  claim result.0.size + result.1.size == entries.size
  claim every name: Name {
    charged(result.0, name) + charged(result.1, name) == charged(entries, name)
  }

  var kept = List<Entry>(), removed = List<Entry>()
  for at, entry in entries {
    invariant kept == survivors(entries[..at], platform) and kept.size + removed.size == at
    invariant spares_others(entries[..at], kept, platform)
    invariant every name: Name {
      charged(kept, name) + charged(removed, name) == charged(entries[..at], name)
    }

    others = entry.platforms.filter(other => other != platform)
    if others.is_empty() {
      removed.push(entry)
    } else {
      kept.push(Entry { ..entry, platforms: others })
    }
  }

  (kept, removed)
}
