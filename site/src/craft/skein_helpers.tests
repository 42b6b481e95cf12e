// Skeins and threads for the tests to share.
import random
import ./repeats { Mark }
import ./skein { Skein }
import ./thread { Thread }

// A skein that's dipped in indigo, with ties wherever `is_tied` says for a column and a bundle.
pub fn resisted(is_tied: fn(Int, Int) -> Bool) -> Skein {
  var dyed = Skein()
  for spot in 0..skein.spot_count {
    dyed.set_tie(spot, is_tied(spot % skein.columns, spot / skein.columns))
  }

  dyed.dip(:indigo)
  dyed
}

// A thread with no pattern, so that any stretch of it can be told from any other.
pub fn speckled(seed: u8) -> Thread {
  var rng = random.new(u64(seed))
  Thread.unwind(resisted((_, _) => rng.below(2) == 0))
}

pub fn marks_of(weft: Thread) -> List<Mark> {
  repeats.find_marks(weft, repeats.find_standouts(weft))
}
