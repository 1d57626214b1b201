// The rules that the adviser says apply to this estate.

import ./family { Branching }
import ./remainder { FailedShares, Share }
import ./succession { AntiLapse }

// The rules that apply. None has a default, since each is a legal judgment.
pub data Rules {
  // The classes of debt, with the first to be paid first.
  debt_order: List<Text>,
  // The classes of gift, with the most protected first. The last class is the first to be reduced.
  gift_order: List<Text>,
  gone_items: GoneItems,
  // A gift may override this for itself.
  loans: Loans,
  // This governs only the will's gifts and its shares of the remainder.
  anti_lapse: AntiLapse,
  branching: Branching,
  failed_shares: FailedShares,
  // Who takes what the will doesn't dispose of. These work like the will's shares of the remainder,
  // and if one fails the others take it.
  heirs_at_law: List<Share>,
  // This governs only the heirs at law.
  heirs_anti_lapse: AntiLapse,
}

// What becomes of a gift of an item that's gone.
pub type GoneItems =
  | gift_fails
  // It becomes a gift of the item's listed value.
  | cash_instead(CashRank)

// Where the cash that replaces an item ranks among the gifts.
pub type CashRank =
  | own_class
  // One of the rules' `gift_order`.
  | in_class(Text)

// What becomes of the loans that are secured on an item that's given.
pub type Loans =
  | pass_with_item
  // The estate pays them off, as far as it can from what's left after every debt and gift.
  | estate_clears
