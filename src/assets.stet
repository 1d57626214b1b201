// What the estate holds.

import ./money { Amount, Money }
import ./names
import ./problem { Problem }

// Something that the estate holds, or that the will names and is gone.
pub data Asset {
  name: Text,
  value: Amount,
  // It was sold, lost or given away before the death, so its value isn't part of the estate.
  is_gone: Bool = false,
}

// What it adds to the estate, which is also the most that it can cover as a security.
pub fn Asset.worth(self) -> Amount {
  if @is_gone { 0 } else { @value }
}

// What the claims mean by that. It's kept apart from `worth`, so that one slip can't change both.
pub spec fn Asset.value_in_estate(self) -> Money {
  if @is_gone { 0 } else { @value }
}

pub spec fn total_value(assets: [Asset]) -> Money { assets.sum(asset => asset.value_in_estate()) }

pub fn estate_value(assets: [Asset]) -> Amount fails Problem {
  claim never panics
  claim if succeeds { result == total_value(assets) }
  claim if fails problem { have_mistake(assets, problem) }
  claim if succeeds {
    every problem: Problem { not have_mistake(assets, problem) }
  }

  claim if succeeds { assets.all_distinct(asset => asset.name) }

  if names.first_repeat(assets.map(asset => asset.name)) is some(name) {
    fail :asset_listed_twice(name)
  }

  money.total(assets.map(asset => asset.worth()))
}

// Whether `problem` is true of the assets.
pub spec fn have_mistake(assets: [Asset], problem: Problem) -> Bool {
  match problem {
    :asset_listed_twice(name) => names.is_repeated(name, assets.map(asset => asset.name))
    :too_large => money.is_too_large(total_value(assets))
    else => false
  }
}
