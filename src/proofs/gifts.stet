// Lemmas about gifts.

part of gifts

spec fn covered_by_item(gift: Gift, lines: [DebtLine]) -> Money {
  if gift.subject is :item(name) { covered_by(name, lines) } else { 0 }
}

// No covered part is among the loans of two gifts, so adding up their loans can't overflow.
proof fn loans_count_once(gifts: [Gift], lines: [DebtLine]) {
  require every name: Text { not is_given_twice(name, gifts) }
  claim gifts.sum(gift => covered_by_item(gift, lines)) <= lines.sum(line => line.covered)

  if lines.last() is some(last) {
    earlier = lines[..lines.size - 1]
    loans_count_once(gifts, earlier)
    one_more_loan(gifts, earlier, last)
  }
}

proof fn one_more_loan(gifts: [Gift], lines: [DebtLine], next: DebtLine) {
  require every name: Text { not is_given_twice(name, gifts) }
  claim gifts.sum(gift => covered_by_item(gift, lines + [next]))
    == gifts.sum(gift => covered_by_item(gift, lines))
      + if next.debt.security is some(name)
          and gifts.count(gift => gift.subject == :item(name)) > 0 {
            next.covered
          } else {
            0
          }

  if not gifts.is_empty() { one_more_loan(gifts[..gifts.size - 1], lines, next) }
}
