// Pays off the loans on items that are given, where the will or the rules say to.

part of gifts

// Returns the loans that the estate is to clear for each gift. They all rank equally.
fn loans_to_clear(gifts: [Gift], entitlements: [Entitlement], rule: Loans) -> List<Demand> {
  proved require entitlements.size == gifts.size
  claim never panics
  claim result.size == gifts.size and every at, demand in result {
    demand.rank == 0
      and demand.amount == if gifts[at].is_to_be_cleared(rule) { entitlements[at].loans } else { 0 }
  }

  List.filled_by(gifts.size, at => {
    is_cleared = (gifts[at].loans else rule) is :estate_clears
    Demand { rank: 0, amount: if is_cleared { entitlements[at].loans } else { 0 } }
  })
}
