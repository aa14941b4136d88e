test "any signal joins two islands, even in one direction, unless it's at a radio with no links" {
  (more, is_joined) = each(
    ("radio b 2000 0", true),
    ("radio b 4000 0", false),
    ("radio b 4000 0 power 30", true),
    ("radio b 4000 0\nradio idle 2000 0", false),
    ("radio b 4000 0\nradio c 2000 0\nlink c a", true),
  )
  parsed = scenario.parse("radio a 0 0\n{more}\nlink a b\nlink b a")
  labels = label_links(Channel(parsed, many: each(0, 1024)), parsed.links)
  expect labels.all(label => label == labels[0]) == is_joined
}

test "a plan is only changed for the islands that have done better" {
  (on, off) = (threshold.reserve_always, threshold.reserve_never)
  var islands = Islands { bests: Bests([0, 1, 0, 0]) }
  islands.record([on, on, on, on], [9.0, 5.0, 9.0, 9.0])
  islands.record([off, off, off, off], [10.0, 6.0, 9.0, 1.0])
  islands.record([on, on, off, on], [9.0, 6.0, 9.0, 9.0])
  expect islands.improve([on, on, off, on], [9.0, 5.0, 9.0, 9.0]) == [on, off, off, on]
}
