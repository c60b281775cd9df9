import ./verdict

test "only Runaway Gulch never dies away, whether or not households spend" {
  sample = each(Sample.all)
  economy = sample.region().economy(is_spending: each(false, true))
  is_endless = verdict.judge(economy).verdict is :endless(_)
  expect is_endless == (sample == :runaway_gulch)
}

test "each sample's households live mostly on their wages, and within their income" {
  table = each(Sample.all).region()
  households = table.size()
  (wages, income) =
    (table.purchases[households].sum(paid => paid.units), table.outputs[households].units)
  expect income / 2 < wages <= income and table.left_over(households).sign() > 0
}
