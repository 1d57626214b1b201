# Notes

## Open questions about the spec
- **Who takes what nobody can?** The spec says that debts and gifts add up to the estate, so there's
  no "unclaimed" total. If money is left and neither the will nor the adviser's heirs at law have a
  living taker, the case is refused, and the refusal gives the amount.
- **Which rules may an adviser choose?** The spec names none. We offer the order of debts, the order
  of gifts, whose gifts pass to descendants, what a gone item gives, where branches start, and where
  a failed share of the remainder goes. None has a default, since each is a legal judgment.
- **Is a debt tied to an item, such as a loan on equipment?** We take it that it isn't. To leave the
  loan with the item, the adviser lists the item at its net value and leaves the debt out.

## Rules that must always hold
1. **Every cent is accounted for.** Debts paid and gifts distributed equal the estate's value.
2. **Creditors come first.** Nobody inherits while a debt is unpaid.
3. **A protected gift is cut last.** A class of gift is reduced only after the remainder and the
   classes below it are exhausted.
4. **A family's share stays whole.** Where a share passes to descendants, their portions add up to
   exactly that share.
5. **Nothing goes to someone who died first,** and nobody is given a negative amount.
6. **Equals lose equally.** Debts or gifts of one class are cut in proportion, to the cent, and
   none is paid more than its amount.
