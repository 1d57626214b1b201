# Notes

## Open questions about the spec
None.

## Rules that must always hold
1. **Every cent is accounted for.** Debts paid and gifts distributed equal the estate's value.
   A debt's covered part counts as paid, even where a beneficiary takes the loan on.
2. **Creditors come first.** Nobody inherits anything of value while a debt is unpaid.
3. **A protected gift is cut last.** A class of gift is reduced only after the remainder and the
   classes below it are exhausted. Replacement cash counts in the class that the adviser chose.
4. **A family's share stays whole.** Where a share passes to descendants, their portions add up to
   exactly that share.
5. **Nothing goes to someone who died first,** and nobody is given a negative amount.
6. **Equals lose equally.** Debts or gifts of one class are cut in proportion, to the cent, and
   none is paid more than its amount. Here too, replacement cash counts in the chosen class. A debt
   counts by its uncovered part, and an item by its net value, before any loan is cleared.
7. **Nothing goes to a stranger.** A gift or a share is paid only to someone that its clause names,
   or to their descendants, and doesn't lapse while one of its choices can take.
8. **A sound case is accepted.** A case is refused only for a mistake that it really has, or because
   money is left that nobody can take.
9. **Each anti-lapse rule keeps to its own side.** The will's rule never decides who takes an heir
   at law's share, and the heirs' rule never decides who takes under the will.
10. **A lender keeps its security.** It always gets its covered part, and no asset covers more than
    it's worth.
11. **Clearing costs only the remainder.** Clearing a loan never changes what a creditor is paid, or
    how much any gift is reduced. No gift of an item pays more than the item's value.
12. **An advance only moves money between shares.** It never changes what a creditor is paid, what a
    gift pays, or who takes a share. It's no part of the estate's value, the remainder's amount or
    anyone's total.
13. **The printed branches add up.** Under a gift or a share, the branches in the column of amounts
    are all survivors, and add up to exactly what it pays.
14. **The shares can be reworked.** Dividing without the shares that are said to have dropped out,
    their weights or their advances, gives exactly what each other share is paid.

## Other rules
- The adviser chooses the order of debts, the order of gifts, an anti-lapse rule for the will and
  another for the heirs at law, what a gone item gives and where any replacement cash ranks, where
  branches start, where a failed share of the remainder goes, and whether items pass with their
  loans or the estate clears them. None has a default, since each is a legal judgment.
- Money that nobody can take is refused. If some is left after clearing, and neither the will nor
  the heirs at law have a living taker, the refusal gives the amount. There's no "unclaimed" total.
- A debt may name one asset as its security. An unlisted one is refused, even for a debt of 0.00.
- Debts on one asset use up its value in the order that they're listed, whatever their classes. A
  debt's covered part is its amount, or what the earlier ones leave if that's less. An asset that's
  gone covers nothing.
- Covered parts are paid ahead of every class, and the rest of a debt ranks in its own class. The
  estate's value counts each asset in full.
- An item's loans are the covered parts secured on it, and its net value is its value less those. A
  gift of it that stands is due at its net value. If nobody takes it, that stays in the estate.
- A gift may say for itself whether its loans pass with it or are cleared, which overrides the rule.
  That makes no difference to a gift without loans.
- Clearing uses only what's left after every debt and every gift's due, and comes before the
  remainder. If that's too little, the gifts to be cleared share it in proportion to their loans,
  whatever their classes. What's cleared is added to what the gift pays, and a family divides that
  sum once.
- A loan left uncleared isn't a reduction. The takers of an item in kind take it on, and the working
  gives one figure for all of them. Nobody takes on anything from a gift that's reduced or fails.
- A share of the remainder, or an heir at law's share, may give an advance, which is 0.00 by default.
  All of it counts if the share has a taker, whoever that is, and none if the share fails.
- An advance belongs to a share, and not to a person. One that's entered on two shares is charged
  twice, and none is carried to the same person's other shares, or charged to one branch of a share.
- The advances that count on the will's shares are added to the remainder, that sum is divided by the
  weights, and each share's advance comes off its part. A family divides what the share then pays.
  A failed share that goes to the heirs at law passes on its part of the same sum.
- The heirs at law divide what reaches them in the same way, with their own advances only. Those
  count even if nothing reaches them.
- If that division, odd cents included, would pay a share less than 0.00, every share whose advance is
  more than its exact part drops out, with its weight and its advance. That shrinks the other parts,
  so more may drop out in turn. Those pay 0.00 and keep their takers, and the rest divide as above.
- Nothing is paid back by a share that drops out, and its working still gives the whole advance as
  counted.
- Each share's working, under the will or for an heir at law, says whether it dropped out. Paying
  0.00 isn't enough, and a share that fails never drops out.
- Names match exactly, including case and spaces. Every name and class is checked, even one in a
  gift that fails, or in a substitute or a rule that isn't needed.
- A case that has several mistakes is refused for one of them.
- An item can be given only once. To leave one to two friends, list each half as an asset. Split
  every loan that's secured on the item in the same proportions, with a debt on each part, and list
  the loans in the same order for each part.
- Unless the rules give cash for it, an item that's gone fails as gone, even if its beneficiary also
  died.
- Cash that replaces a gone item ranks in the gift's own class, or in one class that the adviser
  names. That class is checked even if nothing is gone. If nobody can take the gift, it lapses and
  never becomes cash, so its working gives its own class.
- The order of classes alone decides what's reduced. So if a cash gift ranks with or above an item,
  the item may be reduced to pay it, even with no debts.
- An item whose net value is 0.00 is handed over even while debts are unpaid, as it costs the
  creditors nothing.
- Anti-lapse is tried for the first choice, and then for each substitute, once none of them can take.
  The will's rule governs its gifts and its shares of the remainder, and the heirs' rule governs the
  heirs at law. `must_survive` rules out either.
- There's no rule for disclaimers. Someone who's entered as dead is treated as having died first, even
  where that changes other branches' portions.
- A survivor takes the whole of their branch, so their own children get none of it.
- Where branches start at the children, someone who descends through two lines inherits through
  both. Where they start at the nearest survivors, each member of that generation heads one branch.
- Each division rounds down, and gives the odd cents to the parts that lost the most, or to the
  earliest in the working on a tie. A family is divided one step at a time, so two branches of one
  descent differ by a cent at most.
- Odd cents aren't evened out across divisions, so someone who's listed first can gain a cent from
  each. That holds even where it decides a refusal: if 0.01 is left for two equal shares, and one
  fails to heirs at law who can't take, the case is refused only if that share is listed first.
- An odd cent can decide whether an item is reduced, and so whether it's handed over. A larger debt
  may then spare an item that a smaller one doesn't.
- All of a payout that reaches someone who died first is added up, and divided once.
- The working lists descents by generation, which is counted along a person's longest line of listed
  ancestors. It lists people in the order of their first portions.
- Someone whose gift or share comes to 0.00 is still listed, and so is an heir at law who isn't
  needed. Nobody is listed for a gift or a share that fails.
- Amounts are in one currency with two decimal places. The assets, the debts and the gifts that stand
  may each add up to 2^63 - 1 cents. A gift of an item counts toward that at its net value. The
  estate's value and all the advances, counted or not, may together add up to the same limit.
- The printed worksheet shows a secured debt's asset and covered part, even if that's 0.00. It shows
  what a gift has cleared, and what its takers take on, only where the amount isn't 0.00.
- It shows what was counted against a share, unless that's 0.00. For a share that dropped out, it
  prints a line like "dropped out, as its advance of 60000.00 is more than its part" instead. It lists
  the heirs at law, and so their advances, only if something reaches them.
- It prints names as they're given, even with line breaks in them.
- The row of a branch whose head died first keeps its place and indent, but has nothing in the column
  of amounts. Even for 0.00, it reads like "Bob, through Morgan, died first, so 45000.00 passes on".
- The caller refuses an amount with more than two digits after the point, even zeros. It prints no
  worksheet, gives the reason in one line on standard error, and exits with 1.
- If writing the worksheet fails, as on a full disk, a closed pipe or an output that's open only for
  reading, the caller gives the reason in one line on standard error, and exits with 1. It exits with
  1 even if it can't write that line.
