// Callers refer to assets, people and classes by name.

// Returns the first name that repeats an earlier one.
pub fn first_repeat(names: [Text]) -> Text? {
  var seen = Set<Text>()
  for name in names {
    if seen.has(name) { return name }
    seen.add(name)
  }

  none
}
