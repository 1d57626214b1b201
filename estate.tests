import ./tests/helpers {
  cash, dead, debt, family_share, item, morgans_people, received, share, usual_rules,
}

// Morgan leaves a laptop and a rack to a friend, cash to Ann, and the rest to the family.
fn morgans_estate(owed: Amount) -> Estate {
  Estate {
    assets: [
      Asset { name: "savings", value: 900 },
      Asset { name: "laptop", value: 100 },
      Asset { name: "rack", value: 40, is_gone: true },
    ],
    debts: [debt(owed)],
    people: morgans_people(),
    gifts: [
      item("laptop", "Friend"),
      item("rack", "Friend"),
      cash(200, "Ann"),
      cash(50, "Late friend"),
    ],
    remainder: [family_share("Morgan")],
  }
}

fn left_after(owed: Amount) -> Text { received(morgans_estate(owed), usual_rules()) }

test "a lapsed gift falls into the remainder, and each beneficiary has one total" {
  expect left_after(300) == "Friend 100.00, Ann 400.00, Dee 100.00, Fay 50.00, Gus 50.00"
}

test "as debts grow they take the remainder, then the cash, and then the items" {
  expect left_after(699.99) == "Friend 100.00, Ann 200.01, Dee 0.00, Fay 0.00, Gus 0.00"
  expect left_after(700.01) == "Friend 100.00, Ann 199.99, Dee 0.00, Fay 0.00, Gus 0.00"
  expect left_after(900.01) == "Friend 99.99, Ann 0.00, Dee 0.00, Fay 0.00, Gus 0.00"
}

test "an insolvent estate pays what it has to its creditors" {
  result = distribute(morgans_estate(1500), usual_rules())
  expect result.debts_paid == 1000 and result.debts[0].unpaid == 500
  expect result.beneficiaries.all(beneficiary => beneficiary.amount == 0)
}

test "an empty estate has an empty distribution" {
  estate = Estate { assets: [], debts: [], people: [], gifts: [], remainder: [] }
  result = distribute(estate, Rules { ..usual_rules(), anti_lapse: :nobody })
  expect result.estate_value == 0 and result.beneficiaries.is_empty()
}

fn refusal(estate: Estate, rules: Rules = usual_rules()) -> Text {
  _ = distribute(estate, rules) catch problem { return problem.text() }
  "accepted"
}

test "each refusal tells the adviser what to correct" {
  sound = morgans_estate(300)
  expect refusal(sound) == "accepted"
  expect refusal(Estate { ..sound, assets: sound.assets + [sound.assets[0]] })
    == `the asset "savings" is listed twice`
  expect refusal(Estate { ..sound, assets: sound.assets[..2] }) == `the asset "rack" isn't listed`
  expect refusal(Estate { ..sound, gifts: sound.gifts + [sound.gifts[0]] })
    == `the item "laptop" is given twice`
  expect refusal(Estate { ..sound, people: sound.people + [dead("Ann")] })
    == `the person "Ann" is listed twice`
  expect refusal(Estate { ..sound, people: sound.people[1..] })
    == `the person "Morgan" isn't listed`
  expect refusal(Estate { ..sound, people: sound.people + [dead("Zed", ["Zed"])] })
    == `the family tree makes "Zed" their own ancestor`
  expect refusal(sound, Rules { ..usual_rules(), gift_order: ["item", "cash", "item"] })
    == `the class "item" is listed twice`
  expect refusal(sound, Rules { ..usual_rules(), debt_order: [] })
    == `the rules don't list the class "ordinary"`
  expect refusal(Estate { ..sound, remainder: [] })
    == "400.00 is left with nobody to take it, so name an heir at law who survived"

  hoard = Asset { name: "hoard", value: Money.units(Int.max_value()) }
  expect refusal(Estate { ..sound, assets: sound.assets + [hoard] })
    == "the amounts are too large to add up"
}

test "the largest amounts and weights don't overflow" {
  most = Int.max_value()
  value = Money.units(each(0, 1, most - 1, most))
  owed = Money.units(each(0, 1, most - 1, most))
  given = each(0, 1, most / 2)
  gift = cash(Money.units(given), "Bob")
  bobs = share("Bob", weight: each(1, most))
  estate = Estate {
    assets: [Asset { name: "savings", value }],
    debts: [debt(owed)],
    people: morgans_people(),
    gifts: [gift, gift],
    remainder: [bobs, bobs],
  }

  result = distribute(estate, usual_rules())
  expect result.debts_paid == min(value, owed)
  expect result.beneficiaries.sum(beneficiary => beneficiary.amount) == value - result.debts_paid
}
