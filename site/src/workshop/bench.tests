test "the skein can't be touched while it's in the vat" {
  var bench = Bench()
  bench.set_ties([5], true)
  bench.dip(:madder)
  bench.step(2.0)
  bench.set_ties([6], true)
  bench.cut_ties()
  bench.dip(:indigo)
  expect bench.work.ties[5] and not bench.work.ties[6]
  expect bench.work.shades[5..7] == [dye.undyed, dye.shade_of([:madder])]

  bench.step(0.3)
  bench.cut_ties()
  expect not bench.work.ties[5]
}

test "undo takes back a fresh start, a dip and a whole stroke, in turn" {
  var bench = Bench()
  bench.begin_undo_group()
  bench.set_ties([1], true)
  bench.set_ties([2], true)
  tied = copy bench.work
  bench.dip(:walnut)
  dipped = copy bench.work
  bench.start_afresh()

  for earlier in [dipped, tied, Skein()] {
    bench.undo()
    expect bench.work == earlier
  }

  expect not bench.can_undo()
}

test "a stroke that begins during a dip is undone apart from that dip" {
  var bench = Bench()
  bench.dip(:madder)
  dipped = copy bench.work
  bench.begin_undo_group()
  bench.step(dip_seconds)
  bench.set_ties([1], true)
  bench.undo()
  expect bench.work == dipped
}

// With only four spots, the strokes often cross.
type FewSpots = Int where 0 <= it < 4
type Moves = List<Move> where it.size <= 40

// `drag` goes on with the last stroke, since a key can be pressed while the pointer is down.
type Move =
  | stroke(FewSpots, Bool)
  | drag(FewSpots, Bool)
  | dip(Dye)
  | wait
  | cut_ties
  | unwind
  | start_afresh
  | put_on(Dye)
  | undo

// The bench's claims leave Undo out, so this checks that it can't make a skein of its own.
test "undo brings back the skein as it was before each change, ties and shades alike" (
  moves: Moves,
) {
  var bench = Bench(), earlier = List<Skein>(), is_mid_stroke = false
  for move in moves {
    before = copy bench.work
    match move {
      :stroke(spot, is_tied) => {
        bench.begin_undo_group()
        bench.set_ties([spot], is_tied)
        is_mid_stroke = false
      }
      :drag(spot, is_tied) => bench.set_ties([spot], is_tied)
      :dip(bath) => bench.dip(bath)
      :wait => bench.step(dip_seconds)
      :cut_ties => bench.cut_ties()
      :unwind => _ = bench.unwind()
      :start_afresh => bench.start_afresh()
      :put_on(bath) => {
        var other = Skein()
        other.dip(bath)
        bench.put_on(other)
      }
      :undo => bench.undo()
    }

    if move == :undo {
      expect bench.work == (earlier.pop() else before)
      is_mid_stroke = false
    } else if bench.work != before {
      is_tying = move is :stroke(_, _) | :drag(_, _)
      if not (is_tying and is_mid_stroke) { earlier.push(before) }
      is_mid_stroke = is_tying
    }

    expect bench.can_undo() == not earlier.is_empty()
  }
}
