// The names that callers choose.

// Names a platform, a module, a person, a change or a commit. It can go in a URL as it is.
pub type Name = Text where is_name(it), "must be 1 to 100 letters, digits or any of . _ - + @"

fn is_name(text: Str) -> Bool {
  1 <= text.size <= 100
    and text != "."
    and text != ".."
    and text.bytes.all(b => b.is_letter() or b.is_digit() or b is '.' | '_' | '-' | '+' | '@')
}

expect is_name("linux-x86_64.g++")
expect not is_name(each("", "..", "a b", "a/b", "a:b", "a".repeat(101)))
