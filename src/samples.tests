import ./verdict

test "only Runaway Gulch never dies away" {
  sample = each(Sample.all)
  is_endless = verdict.judge(sample.region().economy()).verdict is :endless(_)
  expect is_endless == (sample == :runaway_gulch)
}
