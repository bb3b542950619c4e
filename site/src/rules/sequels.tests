import ../marker/letters { can_write }
import ./knock_ons { all_flights }
import ./stories { Ending, all_deliveries, story }

fn stamped(ending: Ending) -> List<(KnockOn, Resident)> {
  all_flights().filter(it => sequel(it).ending == ending).map(it => (it.knock_on, it.receiver()))
}

test "three knock-ons end better, two as usual, and the rest badly" {
  expect stamped(:better) == [(:gerald, :captain), (:waltz, :widower), (:hat, :magician)]
  expect stamped(:ordinary) == [(:cat, :granny), (:hat, :banker)]
  expect stamped(:mishap).size == 15
}

test "each of the fifty stories has its own cry and caption" {
  told = all_deliveries().map(story) + all_flights().map(sequel)
  expect Set.of(told.map(it => it.cry)).size == 50
  expect Set.of(told.map(it => it.caption)).size == 50
  expect told.all(it => can_write(it.cry))
}
