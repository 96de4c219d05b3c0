// plan.tests tries the choice of figures on whole plans.

test "only twelve figures have a leeway, which is just under 1 mm" {
  expect leeway_for(each(5..12)) == 0.0 and leeway_for(12) == 0.000999
}
