test "a lesson leaves its picture on the frame, whatever was there" (pattern: Pattern) {
  var at_bench = Bench(), lesson = Lesson(pattern, 4, 0.0, 1.0)
  at_bench.set_ties([7], true)
  at_bench.dip(:walnut)
  for _ in 0..120 {
    at_bench.step(0.25)
    lesson.step(edit at_bench, 0.25)
  }

  expect lesson.is_finished() and not at_bench.work.ties.has(true)
  expect at_bench.work.shades == pattern.picture(4).shades
}

test "the captions follow the work" {
  var at_bench = Bench(), lesson = Lesson(:wells, 0, 1.0, 1.0), said = List<Text>()
  while not lesson.is_finished() {
    if said.last() != lesson.caption() { said.push(lesson.caption()) }
    at_bench.step(0.25)
    lesson.step(edit at_bench, 0.25)
  }

  expect said[1..] == [
    "Wells: tying off all that should take no indigo.",
    "Wells: into the indigo.",
    "Wells: tying off what's dark enough already.",
    "Wells: into the indigo.",
    "Wells: cutting the ties.",
  ]
}
