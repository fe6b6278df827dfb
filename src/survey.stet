// Joins the platforms' reports on a change into one list of its warnings.
import ./columns { has_ordinal, ordinals_in }
import ./names { Name }
import ./warning { Part, Spot, Warning }

// A build that failed may have stopped early, so whatever it saw isn't kept. A platform that's
// `unchanged` still gives the warnings that it gave on the change's base, and no others.
pub type Report = built(List<Warning>) | failed | unchanged

// A warning, and the platforms that give it. Each of them gives `ordinal` others at its spot that
// have earlier columns.
pub data Sighting { warning: Warning, platforms: List<Name>, ordinal: Size = 0 }

// Reported warnings with the same slot count once.
type Slot = (Spot, Size)

spec fn Sighting.slot(self) -> Slot { (@warning.spot(), @ordinal) }

// All of a change's reports. Only `gather` makes one, so nothing can judge a change by less.
pub type Survey {
  pub readonly built: List<Name>,
  pub readonly unchanged: List<Name>,
  pub readonly sightings: List<Sighting>,
}
  claim every sighting in @sightings {
    every platform in sighting.platforms { @built.has(platform) }
  }

  claim every platform in @unchanged { not @built.has(platform) }
  claim @has_no_repeats()
  claim if @built.is_empty() { @sightings.is_empty() }

// Any other platform is retired.
pub fn Survey.lists(self, platform: Name) -> Bool {
  @built.has(platform) or @unchanged.has(platform)
}

// No reported warning is dropped or counted twice, and none is made up.
pub spec fn Survey.joins(self, reports: Map<Name, Report>) -> Bool {
  every platform in @built {
    every warning in warnings_in(reports.get(platform)) {
      any sighting in @sightings { sighting.covers(platform, warning, reports) }
    }
  }
    and @has_no_repeats()
    and every sighting in @sightings { sighting.comes_from(@built, reports) }
}

pub spec fn Survey.has_no_repeats(self) -> Bool {
  every j in 0..@sightings.size {
    every i in 0..j { @sightings[i].slot() != @sightings[j].slot() }
  }
}

pub spec fn warnings_in(report: Report?) -> [Warning] {
  if report is some(:built(warnings)) { warnings } else { [] }
}

spec fn Sighting.covers(
  self,
  platform: Name,
  warning: Warning,
  reports: Map<Name, Report>,
) -> Bool {
  has_slot(warning, @slot(), warnings_in(reports.get(platform))) and @platforms.has(platform)
}

spec fn has_slot(warning: Warning, slot: Slot, report: [Warning]) -> Bool {
  warning.spot() == slot.0 and has_ordinal(warning, slot.1, report)
}

spec fn Sighting.comes_from(self, platforms: [Name], reports: Map<Name, Report>) -> Bool {
  every part: Part {
    any platform in @platforms {
      @warning.has_part_from(part, warnings_in(reports.get(platform)))
    }
  }
    and every platform in @platforms {
      platforms.has(platform) and any warning in warnings_in(reports.get(platform)) {
        @covers(platform, warning, reports)
      }
    }
}

// Returns none unless each of the platforms has reported a finished build, or is unchanged.
pub fn gather(platforms: [Name], reports: Map<Name, Report>) -> Survey? {
  claim (result is not none)
    == (platforms.size > 0
      and every platform in platforms { reports.get(platform) is some(:built(_) | :unchanged) })

  claim if result is some(survey) {
    survey.built == platforms.filter(platform => reports.get(platform) is some(:built(_)))
      and survey.unchanged
        == platforms.filter(platform => reports.get(platform) is some(:unchanged))
      and survey.joins(reports)
  }

  if platforms.is_empty() { return none }
  if platforms.any(platform => reports.get(platform) is none | some(:failed)) { return none }
  built = platforms.filter(platform => reports.get(platform) is some(:built(_)))
  unchanged = platforms.filter(platform => reports.get(platform) is some(:unchanged))
  Survey { built, unchanged, sightings: sightings_of(built, reports) }
}

fn sightings_of(built: [Name], reports: Map<Name, Report>) -> List<Sighting> {
  claim every platform in built {
    every warning in warnings_in(reports.get(platform)) {
      any sighting in result { sighting.covers(platform, warning, reports) }
    }
  }

  claim every sighting in result { sighting.comes_from(built, reports) }
  claim if built.is_empty() { result.is_empty() }
  claim every j in 0..result.size {
    every i in 0..j { result[i].slot() != result[j].slot() }
  }

  var by_slot = Map<Slot, Sighting>()
  for done, platform in built {
    invariant every slot, sighting in by_slot {
      sighting.slot() == slot and sighting.comes_from(built, reports)
    }

    invariant every earlier in built[..done] {
      every warning in warnings_in(reports.get(earlier)) {
        is_joined(by_slot, earlier, warning, warnings_in(reports.get(earlier)))
      }
    }

    some(:built(warnings)) = reports.get(platform) else panic("it's one of those that built")
    add_sightings(edit by_slot, platform, warnings)
  }

  var sightings = by_slot.values()
  sightings.sort_by(each => (each.warning.file[..], each.warning.line))
  sightings
}

fn add_sightings(edit by_slot: Map<Slot, Sighting>, platform: Name, warnings: [Warning]) {
  proved require every slot, sighting in by_slot { sighting.slot() == slot }
  claim every slot, sighting in by_slot {
    sighting.grew_from((old by_slot).get(slot), slot, platform, warnings)
  }

  claim every slot, _ in old by_slot { by_slot.has(slot) }
  claim every warning in warnings { is_joined(by_slot, platform, warning, warnings) }

  ordinals = ordinals_in(warnings)
  for done, warning in warnings {
    invariant every slot, sighting in by_slot {
      sighting.grew_from((old by_slot).get(slot), slot, platform, warnings)
    }

    invariant every slot, _ in old by_slot { by_slot.has(slot) }
    invariant every earlier in warnings[..done] { is_joined(by_slot, platform, earlier, warnings) }

    ordinal = ordinals[done]
    edit sighting = by_slot.get_or_insert_by((warning.spot(), ordinal), () => Sighting {
      warning,
      platforms: [],
      ordinal,
    })

    if sighting.platforms.size > 0 { sighting.warning.widen(warning) }
    _ = sighting.platforms.push_unique(platform)
  }
}

spec fn is_joined(
  by_slot: Map<Slot, Sighting>,
  platform: Name,
  warning: Warning,
  report: [Warning],
) -> Bool {
  any slot: Slot {
    has_slot(warning, slot, report)
      and by_slot.get(slot) is some(sighting)
      and sighting.platforms.has(platform)
  }
}

// It's as it was, or else this platform gave a warning in its slot and was added, perhaps with its
// lines.
spec fn Sighting.grew_from(
  self,
  before: Sighting?,
  slot: Slot,
  platform: Name,
  warnings: [Warning],
) -> Bool {
  if before is some(was) {
    self == was
      or (@slot() == was.slot()
        and @platforms.has(platform)
        and (@platforms == was.platforms or @platforms == was.platforms + [platform])
        and any warning in warnings { has_slot(warning, slot, warnings) }
        and every part: Part {
          @warning.shares(part, was.warning) or @warning.has_part_from(part, warnings)
        })
  } else {
    @slot() == slot
      and @platforms == [platform]
      and any warning in warnings { has_slot(warning, slot, warnings) }
      and every part: Part { @warning.has_part_from(part, warnings) }
  }
}
