// Skeins and threads for the tests to share.
import random
import ./patterns { Pattern }
import ./repeats { Mark }
import ./skein { Skein }
import ./thread { Thread }

pub fn skein_of(pattern: Pattern) -> Skein { pattern.picture(0).dyed() }

pub fn thread_of(pattern: Pattern) -> Thread { Thread.unwind(skein_of(pattern)) }

// A skein that's dipped in indigo, with ties wherever `is_tied` says for a column and a bundle.
pub fn resisted(is_tied: fn(Int, Int) -> Bool) -> Skein {
  var dyed = Skein()
  for spot in 0..skein.spot_count {
    dyed.set_tie(spot, is_tied(spot % skein.columns, spot / skein.columns))
  }

  dyed.dip(:indigo)
  dyed
}

// There's a pale band every so many columns, and one is centered on each post.
pub fn is_in_band(column: Int, spacing: Int) -> Bool { (column + 2) % spacing < 5 }

pub fn even_bands(spacing: Int) -> Thread {
  Thread.unwind(resisted((column, _) => is_in_band(column, spacing)))
}

// A thread with no pattern, so that any stretch of it can be told from any other.
pub fn speckled(seed: u8) -> Thread {
  var rng = random.new(u64(seed))
  Thread.unwind(resisted((_, _) => rng.below(2) == 0))
}

pub fn marks_of(weft: Thread) -> List<Mark> {
  repeats.find_marks(weft, repeats.find_standouts(weft))
}
