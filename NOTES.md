# Notes

## Open questions about the spec
None.

## Rules that must always hold
1. **Every cent is accounted for.** Debts paid and gifts distributed equal the estate's value.
   A debt's covered part counts as paid, even where a beneficiary takes the loan on.
2. **Creditors come first.** Nobody inherits anything of value while a debt is unpaid.
3. **A protected gift is cut last.** A class of gift is reduced only after the remainder and the
   classes below it are exhausted. Replacement cash counts in the class that the adviser chose.
4. **A family's share stays whole.** Where a share passes to descendants, their portions add up to
   exactly that share.
5. **Nothing goes to someone who died first,** and nobody is given a negative amount.
6. **Equals lose equally.** Debts or gifts of one class are cut in proportion, to the cent, and
   none is paid more than its amount. Here too, replacement cash counts in the chosen class. A debt
   counts by its uncovered part, and an item by its net value, before any loan is cleared.
7. **Nothing goes to a stranger.** A gift or a share is paid only to someone that its clause names,
   or to their descendants, and doesn't lapse while one of its choices can take.
8. **A sound case is accepted.** A case is refused only for a mistake that it really has, or because
   money is left that nobody can take.
9. **Each anti-lapse rule keeps to its own side.** The will's rule never decides who takes an heir
   at law's share, and the heirs' rule never decides who takes under the will.
10. **A lender keeps its security.** It always gets its covered part, and no asset covers more than
    it's worth.
11. **Clearing costs only the remainder.** Clearing a loan never changes what a creditor is paid, or
    how much any gift is reduced. No gift of an item pays more than the item's value.
12. **An advance only moves money between shares.** It never changes what a creditor is paid, what a
    gift pays, or who takes a share. It's no part of the estate's value, the remainder's amount or
    anyone's total.
13. **The printed branches add up.** Under a gift or a share, the branches in the column of amounts
    are all survivors, and add up to exactly what it pays.
14. **The shares can be reworked.** Dividing without the shares that are said to have dropped out,
    their weights or their advances, gives exactly what each other share is paid.

## Other rules
These are the rules that neither SPEC.md nor README.md gives.

### Entering a case
- None of the adviser's rules has a default, since each is a legal judgment.
- Names match exactly, including case and spaces. Every name and class is checked, even one in a gift
  that fails, in a debt of 0.00, or in a substitute or a rule that isn't needed. A case that has
  several mistakes is refused for one of them.
- An item can be given only once. To leave one to two friends, list each half as an asset. Split
  every loan that's secured on the item in the same proportions, with a debt on each part, and list
  the loans in the same order for each part.
- Amounts are in one currency with two decimal places. The assets, the debts and the gifts that stand
  may each add up to 2^63 - 1 cents. A gift of an item counts toward that at its net value. The
  estate's value and all the advances, counted or not, may together add up to the same limit.
- Money that nobody can take is refused, and the refusal gives the amount. There's no "unclaimed"
  total.

### Gifts and loans
- Unless the rules give cash for it, an item that's gone fails as gone, even if its beneficiary also
  died. If they do give cash and nobody can take the gift, it lapses and keeps its own class.
- The order of classes alone decides what's reduced. So if a cash gift ranks with or above an item,
  the item may be reduced to pay it, even with no debts.
- The estate's value counts each asset in full, whatever is secured on it.
- Clearing takes no account of the gifts' classes. What's cleared is added to what the gift pays, and
  a family divides that sum once. What's left uncleared isn't a reduction, and the working gives one
  figure for all who take it on.

### Who takes
- Anti-lapse is tried for the first choice, and then for each substitute, once none of them can take.
  `must_survive` rules it out, for an heir at law too.
- A survivor takes the whole of their branch, so their own children get none of it.
- Where branches start at the children, someone who descends through two lines inherits through
  both. Where they start at the nearest survivors, each member of that generation heads one branch.

### Advances
- An advance is 0.00 by default. It counts whoever takes the share, and an heir at law's counts even
  if nothing reaches the heirs.
- A failed share that goes to the heirs at law passes on its part of the remainder and the will's
  counted advances together.
- If the division, odd cents included, would pay a share less than 0.00, every share whose advance
  is more than its exact part drops out. That shrinks the other parts, so more may drop out in turn.
  Those keep their takers, and their whole advances as counted. Paying 0.00 isn't itself dropping
  out.

### Odd cents
- Each division rounds down, and gives the odd cents to the parts that lost the most, or to the
  earliest in the working on a tie. They aren't evened out across divisions, so someone who's listed
  first can gain a cent from each.
- An odd cent can decide a refusal. If 0.01 is left for two equal shares, and one fails to heirs at
  law who can't take, the case is refused only if that share is listed first.
- An odd cent can decide whether an item is reduced, and so whether it's handed over. A larger debt
  may then spare an item that a smaller one doesn't.

### The working
- It lists descents by generation, which is counted along a person's longest line of listed
  ancestors. It lists people in the order of their first portions.
- Someone whose gift or share comes to 0.00 is still listed, and so is an heir at law who isn't
  needed. Nobody is listed for a gift or a share that fails.

### The caller and its worksheet
- The worksheet shows a secured debt's asset and covered part, even if that's 0.00. It shows what a
  gift has cleared, and what its takers take on, only where the amount isn't 0.00.
- It shows what was counted against a share, unless that's 0.00. For a share that dropped out, it
  prints a line like "dropped out, as its advance of 60000.00 is more than its part" instead. It
  lists the heirs at law, and so their advances, only if something reaches them.
- The row of a branch whose head died first keeps its place and indent, but has nothing in the column
  of amounts. Even for 0.00, it reads like "Bob, through Morgan, died first, so 45000.00 passes on".
- It prints names as they're given, even with line breaks in them.
- If the caller refuses an amount, it prints no worksheet. Then, or if it can't write the worksheet,
  it gives the reason in one line on standard error. It exits with 1, even if it can't write that
  line.
