// Joins the platforms' reports on a change into one list of its warnings.
import ./names { Name }
import ./warning { Part, Spot, Warning }

// A build that failed may have stopped early, so whatever it saw isn't kept. A platform that's
// `unchanged` still gives the warnings that it gave on the change's base, and no others.
pub type Report = built(List<Warning>) | failed | unchanged

// A warning, and the platforms that give it.
pub data Sighting { warning: Warning, platforms: List<Name> }

// All of a change's reports. Only `gather` makes one, so nothing can judge a change by less.
pub type Survey {
  pub readonly built: List<Name>,
  pub readonly unchanged: List<Name>,
  pub readonly sightings: List<Sighting>,
}
  claim every sighting in @sightings {
    every platform in sighting.platforms { @built.has(platform) }
  }

  claim every platform in @unchanged { not @built.has(platform) }
  claim @has_no_repeats()
  claim if @built.is_empty() { @sightings.is_empty() }

// Any other platform is retired.
pub fn Survey.lists(self, platform: Name) -> Bool {
  @built.has(platform) or @unchanged.has(platform)
}

// No reported warning is dropped or counted twice, and none is made up.
pub spec fn Survey.joins(self, reports: Map<Name, Report>) -> Bool {
  every platform in @built {
    every warning in warnings_in(reports.get(platform)) {
      any sighting in @sightings { sighting.covers(platform, warning) }
    }
  }
    and @has_no_repeats()
    and every sighting in @sightings { sighting.comes_from(@built, reports) }
}

pub spec fn Survey.has_no_repeats(self) -> Bool {
  every j in 0..@sightings.size {
    every i in 0..j { @sightings[i].warning.spot() != @sightings[j].warning.spot() }
  }
}

pub spec fn warnings_in(report: Report?) -> [Warning] {
  if report is some(:built(warnings)) { warnings } else { [] }
}

spec fn Sighting.covers(self, platform: Name, warning: Warning) -> Bool {
  @warning.spot() == warning.spot() and @platforms.has(platform)
}

spec fn Sighting.comes_from(self, platforms: [Name], reports: Map<Name, Report>) -> Bool {
  every part: Part {
    any platform in @platforms {
      @warning.has_part_from(part, warnings_in(reports.get(platform)))
    }
  }
    and every platform in @platforms {
      platforms.has(platform)
        and any warning in warnings_in(reports.get(platform)) { @covers(platform, warning) }
    }
}

// Returns none unless each of the platforms has reported a finished build, or is unchanged.
pub fn gather(platforms: [Name], reports: Map<Name, Report>) -> Survey? {
  claim (result is not none)
    == (platforms.size > 0
      and every platform in platforms { reports.get(platform) is some(:built(_) | :unchanged) })

  claim if result is some(survey) {
    survey.built == platforms.filter(platform => reports.get(platform) is some(:built(_)))
      and survey.unchanged
        == platforms.filter(platform => reports.get(platform) is some(:unchanged))
      and survey.joins(reports)
  }

  if platforms.is_empty() { return none }
  if platforms.any(platform => reports.get(platform) is none | some(:failed)) { return none }
  built = platforms.filter(platform => reports.get(platform) is some(:built(_)))
  unchanged = platforms.filter(platform => reports.get(platform) is some(:unchanged))
  Survey { built, unchanged, sightings: sightings_of(built, reports) }
}

fn sightings_of(built: [Name], reports: Map<Name, Report>) -> List<Sighting> {
  claim every platform in built {
    every warning in warnings_in(reports.get(platform)) {
      any sighting in result { sighting.covers(platform, warning) }
    }
  }

  claim every sighting in result { sighting.comes_from(built, reports) }
  claim every j in 0..result.size {
    every i in 0..j { result[i].warning.spot() != result[j].warning.spot() }
  }

  var by_spot = Map<Spot, Sighting>()
  for done, platform in built {
    invariant every spot, sighting in by_spot {
      sighting.warning.spot() == spot and sighting.comes_from(built, reports)
    }

    invariant every earlier in built[..done] {
      every warning in warnings_in(reports.get(earlier)) {
        by_spot.get(warning.spot()) is some(sighting) and sighting.platforms.has(earlier)
      }
    }

    some(:built(warnings)) = reports.get(platform) else panic("it's one of those that built")
    add_sightings(edit by_spot, platform, warnings)
  }

  var sightings = by_spot.values()
  sightings.sort_by(each => (each.warning.file[..], each.warning.line))
  sightings
}

fn add_sightings(edit by_spot: Map<Spot, Sighting>, platform: Name, warnings: [Warning]) {
  proved require every spot, sighting in by_spot { sighting.warning.spot() == spot }
  claim every spot, sighting in by_spot {
    sighting.grew_from((old by_spot).get(spot), spot, platform, warnings)
  }

  claim every spot, _ in old by_spot { by_spot.has(spot) }
  claim every warning in warnings {
    by_spot.get(warning.spot()) is some(sighting) and sighting.platforms.has(platform)
  }

  for done, warning in warnings {
    invariant every spot, sighting in by_spot {
      sighting.grew_from((old by_spot).get(spot), spot, platform, warnings)
    }

    invariant every spot, _ in old by_spot { by_spot.has(spot) }
    invariant every earlier in warnings[..done] {
      by_spot.get(earlier.spot()) is some(sighting) and sighting.platforms.has(platform)
    }

    edit sighting =
      by_spot.get_or_insert_by(warning.spot(), () => Sighting { warning, platforms: [] })
    if sighting.platforms.size > 0 { sighting.warning.widen(warning) }
    _ = sighting.platforms.push_unique(platform)
  }
}

// It's as it was, or else this platform gave a warning at its spot and was added, perhaps with its
// lines.
spec fn Sighting.grew_from(
  self,
  before: Sighting?,
  spot: Spot,
  platform: Name,
  warnings: [Warning],
) -> Bool {
  if before is some(was) {
    self == was
      or (@warning.spot() == was.warning.spot()
        and @platforms.has(platform)
        and (@platforms == was.platforms or @platforms == was.platforms + [platform])
        and any warning in warnings { warning.spot() == spot }
        and every part: Part {
          @warning.shares(part, was.warning) or @warning.has_part_from(part, warnings)
        })
  } else {
    @warning.spot() == spot
      and @platforms == [platform]
      and every part: Part { @warning.has_part_from(part, warnings) }
  }
}
