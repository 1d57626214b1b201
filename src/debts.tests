import ./money { Money }
import /tests/helpers { debt, loan }

const order: List<Text> = ["funeral", "ordinary"]

test "an insolvent estate pays its classes in order, and the last in proportion" {
  debts = [
    Debt { creditor: "Bank", class: "ordinary", amount: 300 },
    Debt { creditor: "Undertaker", class: "funeral", amount: 80 },
    Debt { creditor: "Hosting", class: "ordinary", amount: 100 },
  ]

  lines = pay(100, debts, [], order)
  expect lines.map(line => line.paid) == [15, 80, 5]
  expect lines.map(line => line.unpaid) == [285, 0, 95]
}

test "each class has to have one place in the order" {
  tax = Debt { creditor: "Revenue", class: "tax", amount: 1 }
  expect pay(100, [tax], [], order) fails :unknown_class("tax")
  expect pay(100, [tax], [], ["tax", "funeral", "tax"]) fails :class_listed_twice("tax")
}

test "debts that are too large to add up are refused" {
  largest = debt(Money.units(Int.max_value()))
  expect pay(100, [largest], [], order)[0].paid == 100
  expect pay(100, [largest, largest], [], order) fails :too_large
}

const rack = Asset { name: "rack", value: 100 }

test "debts use up their security in the order that they're listed, whatever their classes" {
  loans = [loan(70, "rack"), loan(0, "rack"), loan(70, "rack"), loan(70, "rack", "funeral")]
  lines = pay(100, loans, [rack], order)
  expect lines.map(line => line.covered) == [70, 0, 30, 0]
  expect lines.map(line => line.paid) == [70, 0, 30, 0]
}

test "an asset that's gone covers nothing" {
  line = pay(10, [loan(70, "rack")], [Asset { ..rack, is_gone: true }], order)[0]
  expect line.covered == 0 and line.paid == 10
}

test "a security has to be listed, even for a debt of nothing" {
  expect pay(100, [loan(Amount(each(0, 1)), "rack")], [], order) fails :unknown_asset("rack")
}
