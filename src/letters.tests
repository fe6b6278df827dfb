// Helpers for the scenes that have one module, and name each warning by a letter.
import server/scenarios { Reply, TestClient }
import ./main
import ./scenes { maintainer, merge, open_change, report }
import ./warning { Reported }

// The module m has the folder src, and no spare places.
pub fn with_platforms(platforms: [Str], scene: fn()) {
  scenarios.run(main.main, settings: scenes.settings, () => {
    _ = maintainer().put("/modules/m", `{"paths":["src"]}`)
    for platform in platforms { add(platform) }
    scene()
  })
}

pub fn add(platform: Str) {
  expect maintainer().put("/platforms/{platform}", "").status() == 200
}

pub fn retire(platform: Str) {
  expect maintainer().delete("/platforms/{platform}").status() == 204
}

pub fn forget(platform: Str) -> Reply { maintainer().post("/platforms/{platform}/forget", "") }

// Each letter stands for a warning with its own message, source and lines.
pub fn warnings(letters: Str) -> List<Reported> {
  letters.char_list().map(letter => Reported {
    file: "src/a.c",
    line: 10 * Int(letter),
    message: "{letter}",
    source: "int {letter};",
    before: ["first({letter});", "second({letter});"],
    after: ["third({letter});", "fourth({letter});"],
  })
}

// Opens a change of ann's, in which each platform gives its letters' warnings.
pub fn build(id: Str, base: Text?, given: [(Str, Str)]) {
  expect open_change(maintainer(), id, base).status() == 201
  for (platform, letters) in given {
    expect report(maintainer(), id, platform, warnings(letters)).status() == 204
  }
}

pub fn adopt(given: [(Str, Str)]) {
  build("v1", base: none, given)
  expect maintainer().post("/changes/v1/adopt", "").status() == 204
}

pub fn land(id: Str, base: Text, given: [(Str, Str)]) {
  build(id, base, given)
  expect merge(maintainer(), id).status() == 204
}
