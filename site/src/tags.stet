// How the tags hang from the loom's top beam.
import ./craft/repeats { Mark, keep_apart }

// How many tags' heights a tag hangs below the beam.
pub type Drop = Int where 0 <= it <= 3

// Each kind of tag has its own height.
pub fn drops(marks: [Mark]) -> List<Drop> {
  claim result.size == marks.size

  // No tag covers another, since on the narrowest phone one is under 30 ends wide.
  claim if keep_apart(marks) {
    every later in 0..marks.size {
      every earlier in 0..later {
        result[earlier] != result[later] or marks[earlier].width + 30 <= marks[later].width
      }
    }
  }

  marks.map(mark => mark.rows / 2 - 1)
}
