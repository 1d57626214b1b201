// Callers refer to assets, people and classes by name.

// Returns the first name that repeats an earlier one.
pub fn first_repeat(names: [Text]) -> Text? {
  claim (result is none) == names.all_distinct(name => name)
  claim if result is some(name) { is_repeated(name, names) }

  var seen = Set<Text>()
  for at, name in names {
    invariant every other: Text { seen.has(other) == names[..at].has(other) }
    invariant names[..at].all_distinct(done => done)

    if seen.has(name) { return name }
    seen.add(name)
  }

  none
}

pub spec fn is_repeated(name: Text, names: [Text]) -> Bool {
  any at in 0..names.size { names[at] == name and names[..at].has(name) }
}
