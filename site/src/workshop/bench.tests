test "the skein can't be touched while it's in the vat" {
  var bench = Bench()
  bench.set_ties([5], true)
  bench.dip(:madder)
  bench.step(2.0)
  bench.set_ties([6], true)
  bench.cut_ties()
  bench.dip(:indigo)
  expect bench.work.ties[5] and not bench.work.ties[6]
  expect bench.work.shades[5..7] == [dye.undyed, dye.shade_of([:madder])]

  bench.step(0.3)
  bench.cut_ties()
  expect not bench.work.ties[5]
}

test "undo takes back a fresh start, a dip and a whole stroke, in turn" {
  var bench = Bench()
  bench.begin_stroke()
  bench.set_ties([1], true)
  bench.set_ties([2], true)
  tied = copy bench.work
  bench.dip(:walnut)
  dipped = copy bench.work
  bench.start_afresh()

  for earlier in [dipped, tied, Skein()] {
    bench.undo()
    expect bench.work == earlier
  }

  expect not bench.can_undo()
}

test "a stroke that begins during a dip is undone apart from that dip" {
  var bench = Bench()
  bench.dip(:madder)
  dipped = copy bench.work
  bench.begin_stroke()
  bench.step(dip_seconds)
  bench.set_ties([1], true)
  bench.undo()
  expect bench.work == dipped
}
