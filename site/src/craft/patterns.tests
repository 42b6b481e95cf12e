import ./skein_helpers { marks_of }
import ./thread { Thread }

test "every pattern takes several baths, and lines up at the frame's width and at some other" {
  for pattern in Pattern.all {
    picture = pattern.picture(1)
    widths = marks_of(Thread.unwind(picture.dyed())).map(mark => Int(mark.width))
    expect picture.baths().size >= 2
    expect widths.has(thread.frame_width) and widths.size >= 2
  }
}

table usual_tags(pattern: Pattern) -> Str {
  :stars               => "87/2 102/6 117/6 132/2 147/6 177/2 222/2"
  :surprise            => "87/2 102/6 117/6 132/2 177/2 222/2"
  :stripes             => "87/2 117/6 132/4 147/6 177/2 207/6 222/4 237/6"
  :pomegranates        => "87/2 102/6 117/6 132/2 147/6 162/6 177/2 192/6 222/2"
  :wells               => "87/2 102/6 117/6 132/2 147/6 162/6 177/2 222/2"
  :lozenges or :flames => "87/2 102/4 117/2 132/4 147/2 162/4 177/2 207/2 237/2"
  :fish                => "87/4 117/6 177/2"
}

// Each tag is written as its width and its rows.
fn tags_of(picture: Picture) -> Text {
  marks = marks_of(Thread.unwind(picture.dyed()))
  marks.map(mark => "{mark.width}/{mark.rows}").join(" ")
}

test "each pattern has its usual tags" {
  for pattern in Pattern.all { expect tags_of(pattern.picture(1)) == usual_tags(pattern) }
}

test "a surprise whose repeats don't suggest the frame's width has a tag there too" {
  expect tags_of(Pattern.surprise.picture(478)) == "87/2 132/2 177/2"
}

test "a surprise always has more than one color" (seed: u32) {
  shades = Pattern.surprise.picture(seed).shades
  expect shades.any(shade => shade != shades[0])
}

expect List.filled_by(8, steps => bounce(steps, 3)) == [0, 1, 2, 3, 2, 1, 0, 1]
