// Callers refer to assets, people and classes by name.

// Returns the first name that repeats an earlier one.
pub fn first_repeat(names: [Text]) -> Text? {
  claim (result is none) == names.all_distinct(name => name)
  claim if result is some(name) { is_repeated(name, names) }
  claim if result is none {
    every name: Text { not is_repeated(name, names) }
  }

  var seen = Set<Text>()
  for at, name in names {
    invariant every other: Text { seen.has(other) == names[..at].has(other) }

    if seen.has(name) { return name }
    seen.add(name)
  }

  none
}

pub spec fn is_repeated(name: Text, names: [Text]) -> Bool {
  names.count(other => other == name) > 1
}
