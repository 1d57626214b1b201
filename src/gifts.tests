import /tests/helpers { cash, item, morgans_succession, receipts, usual_rules }
import ./money { Money }

const equipment: List<Asset> = [
  Asset { name: "laptop", value: 100 },
  Asset { name: "rack", value: 40, is_gone: true },
  Asset { name: "stickers", value: 0 },
]

fn lines(fund: Amount, gifts: [Gift], gone_items: GoneItems = :gift_fails) -> List<GiftLine> {
  rules = Rules { ..usual_rules(), gone_items }
  pay(fund, gifts, equipment, [], rules, morgans_succession(rules.anti_lapse))
}

fn payments(fund: Amount, gifts: [Gift]) -> List<Amount> {
  lines(fund, gifts).map(line => line.payout.amount)
}

test "cash is reduced first and in proportion, then items, and protected gifts last" {
  gifts = [cash(60, "Ann"), item("laptop", "Friend"), cash(20, "Dee"), cash(10, "Fay", "protected")]
  expect payments(500, gifts) == [60, 100, 20, 10]
  expect payments(150, gifts) == [30, 100, 10, 10]
  expect payments(110, gifts) == [0, 100, 0, 10]
  expect payments(35, gifts) == [0, 25, 0, 10]
  expect payments(4, gifts) == [0, 0, 0, 4]
}

test "an item is handed over only if nothing is taken off it" {
  expect lines(100, [item("laptop", "Friend")])[0] is GiftLine { is_in_kind: true, .. }
  short = lines(99.99, [item("laptop", "Friend")])[0]
  expect not short.is_in_kind and short.reduction == 0.01
  expect not lines(100, [cash(1, "Friend")])[0].is_in_kind
}

test "an item that passes to descendants is handed over in kind too" {
  saved = item("laptop", "Bob")
  named = Gift { ..saved, destination: Destination { to: :descendants_of("Bob") } }
  gift = each(saved, named)
  line = lines(100, [gift])[0]
  expect line.is_in_kind and receipts(line.payout.portions) == "Dee 50.00, Fay 25.00, Gus 25.00"
  expect not lines(99.99, [gift])[0].is_in_kind
}

test "an item that's worth nothing is handed over even if no money is left, unless it lapses" {
  fund = Amount(each(0, 500))
  expect lines(fund, [item("stickers", "Friend"), cash(10, "Ann", "protected")])[0].is_in_kind
  expect not lines(fund, [item("stickers", "Late friend")])[0].is_in_kind
}

test "a gift of an item that's gone fails, unless the rules give cash instead" {
  failed = lines(500, [item("rack", "Friend")])[0]
  expect failed.outcome == :item_gone and failed.due == 0 and failed.payout.portions.is_empty()

  replaced = lines(500, [item("rack", "Friend")], :cash_instead(:own_class))[0]
  expect replaced.outcome is :cash_for_item(_) and not replaced.is_in_kind
  expect receipts(replaced.payout.portions) == "Friend 40.00"
  expect lines(500, [item("rack", "Late friend")], :cash_instead(:own_class))[0].outcome == :lapsed
}

test "a gone item that nobody can take never becomes cash, so it keeps its own class" {
  line = lines(500, [item("rack", "Late friend")], :cash_instead(:in_class("cash")))[0]
  expect line.outcome == :lapsed and line.ranked_in == "item"
}

test "a gift's own class is checked even if its cash ranks in another" {
  gift = Gift { ..item("rack", "Friend"), class: "itme" }
  expect lines(500, [gift], :cash_instead(:in_class("cash"))) fails :unknown_class("itme")
}

test "an item that's gone fails as gone, even if its beneficiary also died" {
  expect lines(500, [item("rack", each("Late friend", "Bob"))])[0].outcome == :item_gone
}

test "a gift that lapses leaves more for the others" {
  gifts = [item("laptop", "Late friend"), cash(100, "Ann")]
  expect lines(100, gifts)[0].outcome == :lapsed
  expect payments(100, gifts) == [0, 100]
}

test "a redirected gift is reduced like any other, and then divided" {
  line = lines(50, [cash(80, "Bob"), cash(20, "Ann")])[0]
  expect receipts(line.payout.portions) == "Dee 20.00, Fay 10.00, Gus 10.00"
}

test "a mistake is refused even in a gift that would fail" {
  expect lines(1, [item("lapptop", "Late friend")]) fails :unknown_asset("lapptop")
  expect lines(1, [item("rack", "Freind")]) fails :unknown_person("Freind")
  expect lines(1, [cash(1, "Late friend", "csah")]) fails :unknown_class("csah")
  expect lines(1, [item("rack", "Ann"), item("rack", "Dee")]) fails :item_given_twice("rack")
}

test "a class can't have two places in the order, even if no gift is in it" {
  rules = Rules { ..usual_rules(), gift_order: ["cash", "item", "cash"] }
  gifts = List.filled(each(0, 1), cash(1, "Ann"))
  expect pay(1, gifts, equipment, [], rules, morgans_succession()) fails :class_listed_twice("cash")
}

test "gifts that are too large to add up are refused" {
  expect lines(1, [cash(Money.units(Int.max_value()), "Ann"), cash(0.01, "Dee")]) fails :too_large
}
