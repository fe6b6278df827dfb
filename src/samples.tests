// Helpers that need no server.
import random
import ./warning { Warning }

// `context` stands for the nearest lines on both sides.
pub fn warning_about(variable: Str, file: Str, line: Size, context: Str = "same") -> Warning {
  Warning {
    file,
    line,
    column: none,
    message: "unused '{variable}'",
    source: "int {variable};",
    above: context,
    below: context,
  }
}

pub fn pick(edit rng: random.Rng, choices: [Text]) -> Text { choices[rng.below(choices.size)] }
