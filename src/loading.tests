import ./samples { session }

// There are twenty panels of 500 pixels, and the screen shows two.
fn reach_of(rule: Rule, past: [Stay], top: Int, pace: Rate? = none) -> Int {
  layout = session("500:1 ".repeat(20), 1000, "cached:1", 0).layout
  rule.reach(Told { layout, top, past, pace })
}

test "each rule reaches its own distance below the screen" {
  expect reach_of(:visible, [], 0) == 2
  expect reach_of(:visible, [], 1) == 3
  expect reach_of(:panels(3), [], 0) == 5
  expect reach_of(:screens(3), [], 0) == 8
  expect reach_of(:seconds(3), [], 0) == 4
  expect reach_of(:pace(3), [], 0) == 4
  expect reach_of(:all, [], 0) == 20
}

test "no rule reaches past the end of the episode" {
  rule = each(
    Rule.visible,
    Rule.panels(1000),
    Rule.screens(1000),
    Rule.seconds(1000),
    Rule.pace(1000),
    Rule.all,
  )
  expect reach_of(rule, [], each(9000, 1_000_000_000)) == 20
}

test "a rule in seconds reaches further for a faster reader" {
  past = [Stay { top: 0, from: 0, to: 4000 }, Stay { top: 1500, from: 4000, to: 6000 }]
  expect reach_of(:seconds(2), past, 3000) == 11
  expect reach_of(:seconds(3), past, 3000) == 14
  expect reach_of(:seconds(60), past, 3000) == 14
  expect reach_of(:seconds(2), past, 500) == 5
}

test "a rule by pace reaches as far as the reader reads, or a screen if that's more" {
  (seconds, reach) = each((1, 4), (2, 4), (3, 5), (4, 6), (1000, 20))
  expect reach_of(:pace(seconds), [], 0, 500) == reach
}
