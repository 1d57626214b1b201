// Why a case can't be worked out. Each of these needs the adviser to correct something.

import ./money { Amount }

// A reason to refuse a case. A name has to match exactly, so that a slip of the pen can't quietly
// make a gift fail.
pub type Problem =
  // The assets with the advances, or the debts, or the gifts add up to more than 2^63 - 1 cents.
  | too_large
  | asset_listed_twice(Text)
  // A gift or a debt names an item that isn't among the assets. An item that's gone is listed too.
  | unknown_asset(Text)
  | item_given_twice(Text)
  | class_listed_twice(Text)
  // The class of a debt, a gift or replacement cash isn't one that the rules put in order.
  | unknown_class(Text)
  | person_listed_twice(Text)
  // A parent, a beneficiary or a rule names someone who isn't among the estate's people.
  | unknown_person(Text)
  // The family tree has a loop, and this person is on it.
  | own_ancestor(Text)
  // This much is left, and neither the will nor the heirs at law have anyone to take it.
  | no_heir(Amount)

Problem is Shown {
  fn text(self) -> Text {
    match self {
      :too_large => "the amounts are too large to add up"
      :asset_listed_twice(name) => "the asset \"{name}\" is listed twice"
      :unknown_asset(name) => "the asset \"{name}\" isn't listed"
      :item_given_twice(name) => "the item \"{name}\" is given twice"
      :class_listed_twice(name) => "the class \"{name}\" is listed twice"
      :unknown_class(name) => "the rules don't list the class \"{name}\""
      :person_listed_twice(name) => "the person \"{name}\" is listed twice"
      :unknown_person(name) => "the person \"{name}\" isn't listed"
      :own_ancestor(name) => "the family tree makes \"{name}\" their own ancestor"
      :no_heir(amount) =>
        "{amount} is left with nobody to take it, so name an heir at law who survived"
    }
  }
}
