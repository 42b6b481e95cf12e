import random
import ./patterns { Pattern }

test "a sample has every spot of the skein whose thread is on the loom, even at the posts" (
  seed: u8,
  width: Width,
) {
  var rng = random.new(u64(seed))
  picture = Picture.paint((_, _) => u8(rng.below(256)))
  var weaving = Loom(Thread.unwind(picture.dyed()))

  // The shuttle has yet to come back at the old width.
  weaving.weave_row(thread.turn_length)
  weaving.set_width(width)
  expect Sample.of(weaving) == Sample { picture, width }
}

test "the stars' swatch at 132 is the first 12,960 ends of their thread, with turns of 3" {
  stars = Pattern.stars.picture(0)
  var unpicked = List<u8>()
  for number, row in (Sample { picture: stars, width: 132 }).swatch() {
    expect row.cells.size == 132 and row.turn.size == 3
    unpicked.extend(if number % 2 == 0 { row.cells } else { row.cells.reversed() })
    unpicked.extend(row.turn)
  }

  expect unpicked == Thread.unwind(stars.dyed()).shades[..12_960]
}
