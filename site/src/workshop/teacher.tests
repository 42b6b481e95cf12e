import ../craft/loom { Loom }
import ../craft/skein_helpers { speckled, thread_of }
import ./opening

type Class { teacher: Teacher, at_bench: Bench, at_loom: Weaver }

fn Class.new() -> Class {
  var class = Class {
    teacher: Teacher(1),
    at_bench: opening.at_bench(),
    at_loom: opening.at_loom(),
  }

  class.teacher.demonstrate(class.at_loom)
  class
}

fn Class.wait(edit self, seconds: Int) {
  for _ in 0..seconds * 2 {
    @at_bench.step(0.5)
    @at_loom.step(0.5)
    @teacher.step(edit @at_bench, edit @at_loom, 0.5)
  }
}

test "left alone, she weaves every pattern, and each drifts and goes to a mark" {
  set_time_limit(2m)
  var class = Class()
  for _ in 0..=Pattern.all.size {
    (weft, marks) = (copy class.at_loom.loom.weft, copy class.at_loom.marks)
    var widths = Set<Int>(), seconds = 0
    next = class.teacher.latest.picture(class.teacher.seed)
    while class.at_loom.loom.weft == weft {
      widths.add(class.at_loom.loom.width)
      class.wait(1)
      seconds += 1
      expect seconds < 100
    }

    expect class.at_loom.loom.weft == thread.Thread.unwind(next.dyed())
    expect widths.has(176) or widths.has(178)
    expect marks.all(mark => mark.width <= 100 or mark.width == 177)
      or marks.any(mark => mark.width != 177 and widths.has(mark.width))
  }
}

test "once she stands back, she touches neither the skein nor the loom" {
  var class = Class()
  class.wait(5)
  class.teacher.stand_back()
  (work, weft) = (copy class.at_bench.work, copy class.at_loom.loom.weft)
  class.wait(100)
  expect class.at_bench.work == work and work.ties.has(true)
  expect class.at_loom.loom.weft == weft and class.at_loom.loom.width == 177
}

test "a pattern that's asked for starts a paused loom, and stays on it" {
  var class = Class()
  class.at_loom.is_paused = true
  class.teacher.make(:fish)
  class.wait(120)
  expect class.at_loom.loom.weft == thread_of(:fish)
  expect not class.at_loom.is_paused and class.at_loom.loom.width == 177
}

test "a student's skein can be had back after twenty minutes' demonstration" {
  set_time_limit(4m)
  var class = Class()
  class.at_bench.set_ties([7], true)
  own = copy class.at_bench.work
  class.wait(1200)
  while class.at_bench.can_undo() and class.at_bench.work != own { class.at_bench.undo() }
  expect class.at_bench.work == own
}

// She's asked for a pattern, or else to carry on, and is then left to it for a while.
data Request { pattern: Pattern?, seconds: Int } where 0 <= seconds <= 80
type Requests = List<Request> where it.size <= 3

test "whatever she's asked to do, one Undo for each request brings back the student's skein" (
  requests: Requests,
) {
  set_time_limit(8m)
  var at_bench = Bench()
  at_bench.set_ties([7], true)
  own = copy at_bench.work
  var class = Class { teacher: Teacher(1), at_bench, at_loom: Weaver(Loom(speckled(1))) }
  class.at_loom.pace = :fast
  for request in requests {
    match request.pattern {
      some(pattern) => class.teacher.make(pattern)
      none => class.teacher.demonstrate(class.at_loom)
    }

    class.wait(request.seconds)
  }

  for _ in requests {
    if class.at_bench.work != own { class.at_bench.undo() }
  }

  expect class.at_bench.work == own
}
