// The dyer's bench: a skein on its frame, which takes a moment to go into the vat and come out.
import extra/undo
import ../craft/dye { Dye, Shade }
import ../craft/skein { Skein, Spot }
import ../craft/thread { Thread }

// The frame goes down for half of this time, and up for the other half.
pub const dip_seconds: F32 = 2.2

// `seconds` goes on counting after the frame is back up, while the thread drips and dries.
pub data Dip { before: List<Shade>, seconds: F32 = 0.0 }

pub type Bench {
  pub readonly work: Skein,
  pub readonly vat: Dye = :indigo,
  pub readonly last_dip: Dip? = none,
  history: undo.History<Skein> = undo.History<Skein>.new(max_steps: 50),
  is_stroke_new: Bool = false,
}

pub fn Bench.new(take work: Skein = Skein()) -> Bench { Bench { work } }

// Nothing can be done to the skein while it's in the vat.
pub fn Bench.is_dipping(self) -> Bool { @last_dip is some(dip) and dip.seconds < dip_seconds }

pub fn Bench.step(edit self, seconds: F32) {
  if edit @last_dip is some(dip) { dip.seconds += seconds }
}

// A stroke is undone as a whole, however many calls to `set_ties` it takes.
pub fn Bench.begin_stroke(edit self) { @is_stroke_new = true }

pub fn Bench.set_ties(edit self, spots: [Spot], is_tied: Bool) {
  if @is_dipping() { return }
  if replace(edit @is_stroke_new, false) { @history.record(@work) }
  for spot in spots { @work.set_tie(spot, is_tied) }
}

pub fn Bench.dip(edit self, bath: Dye) {
  if @is_dipping() { return }
  (@vat, @last_dip) = (bath, Dip { before: @work.shades })
  @history.change(edit @work, it => it.dip(bath))
}

pub fn Bench.cut_ties(edit self) {
  if not @is_dipping() { @history.change(edit @work, it => it.cut_ties()) }
}

// Cuts the ties, and gives the thread. The frame keeps a length of it, which can be dyed further.
pub fn Bench.unwind(edit self) -> Thread? {
  if @is_dipping() { return none }
  @cut_ties()
  Thread.unwind(@work)
}

pub fn Bench.start_afresh(edit self) {
  @history.change(edit @work, it => it = Skein())
  @last_dip = none
}

pub fn Bench.can_undo(self) -> Bool { @history.can_undo() }

pub fn Bench.undo(edit self) {
  @history.undo(edit @work)
  @last_dip = none
}
