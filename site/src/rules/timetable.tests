import ./knock_ons { busiest_yard, swapped }

fn title_at(yard: Yard, ms: Int) -> Text { episode_at(yard, ms)?.title() else "" }

test "the favors have the stage from 3.5 to 42.5 seconds, and each knock-on for eight more" {
  expect [3499, 3500, 10_000, 42_499, 42_500].map(ms => title_at(Yard(), ms))
    == ["", "Coffee", "Kiss", "Hat", ""]

  yard = swapped([(:rose, :mint)])
  expect [42_499, 42_500, 50_499, 50_500, 58_499, 58_500].map(ms => title_at(yard, ms))
    == ["Hat", "Bubble", "Bubble", "Waltz", "Waltz", ""]
}

test "the busiest morning has ten turns" {
  turns = episodes(busiest_yard()).map(it => turn(busiest_yard(), it))
  expect turns.map(it => "{it.clock()} {it.landing_ms}") == [
    "7:00 6000", "7:05 12500", "7:10 19000", "7:15 25500", "7:20 32000", "7:25 38500", "7:30 46500",
    "7:35 54500", "7:40 62500", "7:45 70500",
  ]
}

test "each knock-on puts off the night by eight seconds" {
  expect nightfall_ms(Yard()) == 47_000 and nightfall_ms(swapped([(:mustard, :rose)])) == 47_000
  expect nightfall_ms(swapped([(:tomato, :mint)])) == 55_000
  expect nightfall_ms(swapped([(:rose, :mint)])) == 63_000
  expect nightfall_ms(busiest_yard()) == 79_000
}
