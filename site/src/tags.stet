// How the tags hang from the loom's top beam.
import ./craft/repeats { Mark, keep_apart }
import ./craft/thread { frame_width }

// How many tags' heights a tag hangs below the beam.
pub type Drop = Int where 0 <= it <= 3

// Each kind of tag has its own height. If two of a kind are too close for that, they all hang in
// flights of four steps, with the frame's at the top of one.
pub fn drops(marks: [Mark]) -> List<Drop> {
  claim result.size == marks.size

  // No tag covers another, since on the narrowest phone one is under 30 ends wide.
  claim if keep_apart(marks) {
    every later in 0..marks.size {
      every earlier in 0..later {
        result[earlier] != result[later] or marks[earlier].width + 30 <= marks[later].width
      }
    }
  }

  is_crowded = marks.any(mark => {
    marks.any(other => kind(other) == kind(mark) and 0 < other.width - mark.width < 30)
  })

  if not is_crowded { return marks.map(kind) }
  top = marks.count(mark => mark.width < frame_width)
  List.filled_by(marks.size, at => (at - top).floor_mod(4))
}

fn kind(mark: Mark) -> Drop { mark.rows / 2 - 1 }
