fn positions_in(column: Column, bundle: skein.Bundle) -> List<Int> {
  var tied = Skein()
  tied.set_tie(skein.spot_at(column, bundle), true)
  tied.dip(:indigo)
  unwound = Thread.unwind(tied)
  List.filled_by(length, at => at).filter(at => unwound.at(at) == dye.undyed)
}

// The first three passes slip by 0, 1 and -1, and the second comes back from the right.
test "one tie leaves a pale stretch on each pass of its bundle, slightly out of line" {
  expect positions_in(10, 0) == [27, 28, 29, 326, 327, 328, 388, 389, 390]
}

test "a tie at a post covers the turn" { expect positions_in(60, 0)[..3] == [177, 178, 179] }

test "every spot between the posts holds three ends of each of its passes" {
  var counts = List.filled(skein.spot_count, 0)
  for at in 0..length { counts[spot_under(at)] += 1 }
  for bundle in 0..skein.bundles {
    for column in 2..skein.columns - 2 { expect counts[skein.spot_at(column, bundle)] == 9 }
  }
}

test "the thread repeats" {
  var tied = Skein()
  tied.set_tie(skein.spot_at(1, 0), true)
  tied.dip(:madder)
  unwound = Thread.unwind(tied)
  expect unwound.at(length + 2) == dye.undyed and unwound.at(length + 3) != dye.undyed
}
