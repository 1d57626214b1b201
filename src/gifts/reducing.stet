// Ranks the gifts, and reduces them if the estate can't cover them all.

part of gifts

// Returns none unless the rules name a class for the cash that replaces a gone item.
fn replacement_rank(rules: Rules) -> Size? fails Problem {
  :cash_instead(:in_class(class)) = rules.gone_items else return none
  priority.rank_of(class, rules.gift_order)
}
