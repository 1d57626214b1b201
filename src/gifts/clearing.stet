// Finds the loans that the will or the rules have the estate pay off.

part of gifts

// Returns the loans that the estate is to clear for each gift. They all rank equally.
fn loans_to_clear(
  gifts: [Gift],
  entitlements: [Entitlement],
  rule: Loans,
  facts: ProofOnly<Facts>,
) -> List<Demand> {
  proved require are_for(entitlements, gifts, facts) and facts.loans == rule
  claim never panics
  claim result == facts.loan_demands(gifts)
  claim result.sum(demand => demand.amount) == facts.total_to_clear(gifts)
  claim every at, demand in result {
    demand.rank == 0 and demand.amount == facts.to_clear_for(gifts[at])
  }

  List.filled_by(gifts.size, at => {
    is_cleared = (gifts[at].loans else rule) is :estate_clears
    Demand { rank: 0, amount: if is_cleared { entitlements[at].loans } else { 0 } }
  })
}
