import ./repeats
import ./thread { Thread }

test "every pattern takes several baths, and lines up at the frame's width and at some other" {
  for pattern in Pattern.all {
    picture = pattern.picture(1)
    widths = repeats.find_marks(Thread.unwind(picture.dyed())).map(mark => Int(mark.width))
    expect picture.baths().size >= 2
    expect widths.has(thread.frame_width) and widths.size >= 2
  }
}

test "a surprise always has more than one color" (seed: u32) {
  shades = Pattern.surprise.picture(seed).shades
  expect shades.any(shade => shade != shades[0])
}

expect List.filled_by(8, steps => bounce(steps, 3)) == [0, 1, 2, 3, 2, 1, 0, 1]
