// Lemmas about lines of descent.

part of kinship

pub proof fn child_descends(people: [Person], name: Text, parent: Text) {
  require is_child(people, name, parent)
  claim is_below(people, name, parent, 1)
  claim descends(people, name, parent)
}

proof fn lines_join(
  people: [Person],
  name: Text,
  middle: Text,
  ancestor: Text,
  lower: Int,
  upper: Int,
) {
  require lower >= 0, upper >= 0
  require is_below(people, name, middle, lower), is_below(people, middle, ancestor, upper)
  decreases lower
  claim is_below(people, name, ancestor, lower + upper)

  if lower > 0 {
    prove every parent: Text {
      if is_child(people, name, parent) and is_below(people, parent, middle, lower - 1) {
        is_below(people, parent, ancestor, lower + upper - 1)
      }
    } by {
      lines_join(people, parent, middle, ancestor, lower - 1, upper)
    }
  }
}

pub proof fn descent_is_transitive(people: [Person], name: Text, middle: Text, ancestor: Text) {
  require descends(people, name, middle), descends(people, middle, ancestor)
  claim descends(people, name, ancestor)

  prove every lower: Depth {
    every upper: Depth {
      if lower.generations >= 1
          and is_below(people, name, middle, lower.generations)
          and upper.generations >= 1
          and is_below(people, middle, ancestor, upper.generations) {
        descends(people, name, ancestor)
      }
    }
  } by {
    lines_join(people, name, middle, ancestor, lower.generations, upper.generations)
  }
}

// A parent's line goes on if their child's does.
pub proof fn child_carries_line(people: [Person], name: Text, parent: Text) {
  require is_child(people, name, parent), line_goes_on(people, name)
  claim has_living_descendant(people, parent)

  child_descends(people, name, parent)
  prove every heir: Text {
    if descends(people, heir, name) { descends(people, heir, parent) }
  } by {
    descent_is_transitive(people, heir, name, parent)
  }
}

// Whoever has a living descendant has a child whose line goes on.
pub proof fn line_has_a_child(people: [Person], ancestor: Text) {
  require has_living_descendant(people, ancestor)
  claim any child: Text {
    is_child(people, child, ancestor) and line_goes_on(people, child)
  }

  prove every name: Text {
    every depth: Depth {
      if is_survivor(people, name)
          and depth.generations >= 1
          and is_below(people, name, ancestor, depth.generations) {
        any child: Text {
          is_child(people, child, ancestor) and line_goes_on(people, child)
        }
      }
    }
  } by {
    climb_to_a_child(people, name, ancestor, depth.generations)
  }
}

proof fn climb_to_a_child(people: [Person], name: Text, ancestor: Text, generations: Int) {
  require generations >= 1,
    is_below(people, name, ancestor, generations),
    line_goes_on(people, name)
  decreases generations
  claim any child: Text {
    is_child(people, child, ancestor) and line_goes_on(people, child)
  }

  if generations > 1 {
    prove every parent: Text {
      if is_child(people, name, parent) and is_below(people, parent, ancestor, generations - 1) {
        any child: Text {
          is_child(people, child, ancestor) and line_goes_on(people, child)
        }
      }
    } by {
      child_carries_line(people, name, parent)
      climb_to_a_child(people, parent, ancestor, generations - 1)
    }
  }
}

pub proof fn child_of_descendant(people: [Person], name: Text, parent: Text, ancestor: Text) {
  require is_child(people, name, parent), parent == ancestor or descends(people, parent, ancestor)
  claim descends(people, name, ancestor)

  child_descends(people, name, parent)
  if parent != ancestor { descent_is_transitive(people, name, parent, ancestor) }
}

// The head of a branch below `middle` descends from `middle`, and from any ancestor of theirs.
pub proof fn head_descends(
  people: [Person],
  name: Text,
  middle: Text,
  ancestor: Text,
  branching: Branching,
) {
  require heads_a_branch(people, name, middle, branching)
  require middle == ancestor or descends(people, middle, ancestor)
  claim descends(people, name, ancestor)

  if branching is :at_children { child_descends(people, name, middle) }
  if middle != ancestor { descent_is_transitive(people, name, middle, ancestor) }
}

// Whoever has a living descendant has a branch below them, wherever the branches start.
pub proof fn line_has_a_head(people: [Person], ancestor: Text, branching: Branching) {
  require has_living_descendant(people, ancestor)
  claim any name: Text { heads_a_branch(people, name, ancestor, branching) }

  if branching is :at_children {
    line_has_a_child(people, ancestor)
  } else {
    prove every depth: Depth {
      if depth.generations >= 1 and has_survivor_at(people, ancestor, depth.generations) {
        any name: Text {
          heads_a_branch(people, name, ancestor, :at_nearest_survivors)
        }
      }
    } by {
      nearest_has_a_head(people, ancestor, depth)
    }
  }
}

proof fn nearest_has_a_head(people: [Person], ancestor: Text, depth: Depth) {
  require depth.generations >= 1, has_survivor_at(people, ancestor, depth.generations)
  decreases depth.generations
  claim any name: Text {
    heads_a_branch(people, name, ancestor, :at_nearest_survivors)
  }

  prove every nearer in 1..depth.generations {
    if has_survivor_at(people, ancestor, nearer) {
      any name: Text {
        heads_a_branch(people, name, ancestor, :at_nearest_survivors)
      }
    }
  } by {
    nearest_has_a_head(people, ancestor, Depth { generations: nearer })
  }
}
