// Joins the platforms' reports on a change into one list of its warnings.
import ./names { Name }
import ./warning { Spot, Warning }

// A build that failed may have stopped early, so whatever it saw isn't kept.
pub type Report = built(List<Warning>) | failed

// A warning, and the platforms that give it.
pub data Sighting { warning: Warning, platforms: List<Name> }

// All of a change's warnings. Only `gather` makes one, so nothing can judge a change by less.
pub type Survey { pub readonly platforms: List<Name>, pub readonly sightings: List<Sighting> }

// Returns none unless each of the platforms has reported a finished build.
pub fn gather(platforms: [Name], reports: Map<Name, Report>) -> Survey? {
  claim (result is not none)
    == (platforms.size > 0
      and every platform in platforms { reports.get(platform) is some(:built(_)) })

  claim if result is some(survey) { survey.platforms == platforms }

  if platforms.is_empty() { return none }
  var by_spot = Map<Spot, Sighting>()
  for platform in platforms {
    :built(warnings) = (try reports.get(platform)) else return none
    add_sightings(edit by_spot, platform, warnings)
  }

  var sightings = by_spot.values()
  sightings.sort_by(each => (each.warning.file[..], each.warning.line))
  Survey { platforms, sightings }
}

fn add_sightings(edit by_spot: Map<Spot, Sighting>, platform: Name, warnings: [Warning]) {
  for warning in warnings {
    edit sighting =
      by_spot.get_or_insert_by(warning.spot(), () => Sighting { warning, platforms: [] })
    _ = sighting.platforms.push_unique(platform)
  }
}
