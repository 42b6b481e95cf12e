// Each tag is given as its width and its rows.
fn drops_of(tags: [(Int, Int)]) -> List<Drop> {
  drops(tags.map(((width, rows)) => Mark { width, rows, repeat: 0, matches: 0 }))
}

expect drops_of([(87, 2), (109, 4), (117, 6), (147, 2), (177, 2)]) == [0, 1, 2, 0, 0]
expect drops_of([(87, 2), (109, 4), (117, 6), (148, 2), (177, 2), (199, 4)]) == [0, 1, 2, 3, 0, 1]
expect drops_of([(169, 2), (177, 2)]) == [3, 0]
