// The dyer's bench: a skein on its frame, which takes a moment to go into the vat and come out.
import extra/undo
import ../craft/dye { Dye, Shade }
import ../craft/skein { Skein, Spot }
import ../craft/thread { Thread }

// The frame goes down for half of this time, and up for the other half.
pub const dip_seconds: F32 = 2.2

// `seconds` goes on counting after the frame is back up, while the thread drips and dries.
pub data Dip { before: List<Shade>, seconds: F32 = 0.0 }

pub type Person = student | teacher

// What's done to the skein. An Undo names the owner of the skein that it brings back.
type Change = tie | dip | cut | weave | replace | undo(Person)

// Whose the skein is after a change. `is_altered` says whether it's any different for that.
table owner_after(change: Change, by: Person, is_altered: Bool, owner: Person) -> Person {
  :undo(earlier) | _        | _     | _ => earlier
  :replace       | :student | _     | _ => :student
  :weave         | :student | _     | _ => owner
  _              | _        | true  | _ => by
  _              | _        | false | _ => owner
}

// Whether the skein is saved after a change. `is_students` says whether it's the student's, either
// before the change or after it. A skein that she chooses is saved even if it's just like the last.
table is_saved(change: Change, by: Person, is_altered: Bool, is_students: Bool) -> Bool {
  _        | :teacher | _    | _    => false
  :replace | :student | _    | _    => true
  _        | :student | true | true => true
  _        | :student | _    | _    => false
}

// Undo takes back a whole stroke at once, and likewise all that the teacher does for one request.
// She can go on all day, and would otherwise push the student's own skein out of Undo's reach.
type UndoGroup = stroke | request

table undo_group(change: Change, by: Person) -> UndoGroup? {
  _    | :teacher => :request
  :tie | :student => :stroke
  _    | :student => none
}

// Undo brings a skein back as whoever's it was.
data Earlier { work: Skein, owner: Person }

// `to_save` is the skein as the student's last change left it, until the page has taken that.
// `open_group` is the group that the last change was part of, unless that has since been ended.
pub type Bench {
  pub readonly work: Skein,
  pub readonly owner: Person,
  pub readonly to_save: Skein? = none,
  pub readonly vat: Dye = :indigo,
  pub readonly last_dip: Dip? = none,
  history: undo.History<Earlier> = undo.History<Earlier>.new(max_steps: 50),
  open_group: UndoGroup? = none,
}
  // Short of going back to another skein, nothing changes the shade of a spot that's tied.
  claim every method except [undo, start_afresh, put_on] {
    every spot in 0..skein.spot_count {
      if (old @work).ties[spot] { @work.shades[spot] == (old @work).shades[spot] }
    }
  }

  // Only a dip dyes anything, and no tie can slip while the skein is in the vat.
  claim every method except [dip, undo, start_afresh, put_on] { @work.shades == (old @work).shades }
  claim every method except [undo, start_afresh, put_on] {
    if old @is_dipping() { @work == old @work }
  }

  // Only a dip puts the skein in the vat, where it can't be worked on.
  claim every method except [dip, step] { old @is_dipping() or not @is_dipping() }

  // Whatever leaves the skein the teacher's gives nothing to save, short of an Undo.
  claim every pub method except [undo, take_to_save] {
    @owner == :student or @to_save == old @to_save
  }

  // Whatever changes the skein and leaves it the student's gives it to be saved.
  claim every pub method {
    @owner == :teacher or @work == old @work or @to_save == @work
  }

  // Weaving a skein doesn't make it the student's, and nor does anything but these.
  claim every pub method except [set_ties, dip, cut_ties, start_afresh, put_on, undo] {
    old @owner == :student or @owner == :teacher
  }

pub fn Bench.new(take work: Skein = Skein(), owner: Person = :student) -> Bench {
  claim result.work == work and not result.is_dipping()
  claim result.owner == owner and result.to_save is none

  Bench { work, owner }
}

pub fn Bench.take_to_save(edit self) -> Skein? {
  claim result == old @to_save and @to_save is none

  @to_save.take()
}

// A touch that changes nothing leaves the skein whoever's it was, and saves nothing.
spec fn Bench.goes_to_changer(self, earlier: Bench, by: Person) -> Bool {
  if @work == earlier.work {
    @owner == earlier.owner and @to_save == earlier.to_save
  } else {
    @owner == by
  }
}

// While the skein is in the vat, it can only be given up, by Undo or for another.
pub fn Bench.is_dipping(self) -> Bool { @last_dip is some(dip) and dip.seconds < dip_seconds }

pub fn Bench.step(edit self, seconds: F32) {
  claim @work == old @work

  // Time puts no skein in the vat, and brings one out after 2.2 seconds.
  claim if seconds >= 0.0 and not old @is_dipping() { not @is_dipping() }
  claim if old @last_dip is some(dip) { @is_dipping() == (dip.seconds + seconds < 2.2) }

  if edit @last_dip is some(dip) { dip.seconds += seconds }
}

// What comes next is undone apart from what went before, even if it's of the same kind.
pub fn Bench.begin_undo_group(edit self) {
  claim @work == old @work

  @open_group = none
}

pub fn Bench.set_ties(edit self, spots: [Spot], is_tied: Bool, by: Person = :student) {
  claim every spot in 0..skein.spot_count {
    is_touched = spots.has(spot) and not old @is_dipping()
    @work.ties[spot] == if is_touched { is_tied } else { (old @work).ties[spot] }
  }

  claim @goes_to_changer(old self, by)

  if @is_dipping() { return }
  before = copy @work
  for spot in spots { @work.set_tie(spot, is_tied) }
  @finish(:tie, by, before)
}

pub fn Bench.dip(edit self, bath: Dye, by: Person = :student) {
  // Every open spot takes one dip of this bath, and the ties stay on.
  claim if not old @is_dipping() {
    every spot, before in (old @work).shades {
      @work.shades[spot] == if (old @work).ties[spot] { before } else { dye.dipped(before, bath) }
    }
  }

  claim @work.ties == (old @work).ties
  claim @goes_to_changer(old self, by)
  claim if old @is_dipping() {
    identical(self, old self)
  } else {
    @last_dip?.seconds == 0.0 and @is_dipping()
  }

  if @is_dipping() { return }
  before = copy @work
  (@vat, @last_dip) = (bath, Dip { before: before.shades })
  @work.dip(bath)
  @finish(:dip, by, before)
}

pub fn Bench.cut_ties(edit self) {
  claim old @is_dipping() or not @work.ties.has(true)
  claim @goes_to_changer(old self, :student)

  if @is_dipping() { return }
  before = copy @work
  @work.cut_ties()
  @finish(:cut, :student, before)
}

// Cuts the ties, and gives the thread. The frame keeps a length of it, which can be dyed further.
pub fn Bench.unwind(edit self, by: Person = :student) -> Thread? {
  // Each part of the thread has the shade of the spot that it lay on, whether or not that was tied.
  claim (result is none) == old @is_dipping()
  claim if result is some(weft) {
    every at in 0..thread.length { weft.shades[at] == (old @work).shades[thread.spot_under(at)] }
  }

  claim result is none or not @work.ties.has(true)
  claim by == :teacher or @owner == old @owner

  if @is_dipping() { return none }
  before = copy @work
  @work.cut_ties()
  @finish(:weave, by, before)
  Thread.unwind(@work)
}

pub fn Bench.start_afresh(edit self, by: Person = :student) {
  claim @work.shades.all(shade => shade == dye.undyed) and not @work.ties.has(true)

  @put_on(Skein(), by: by)
}

// Puts another skein on the frame, even if this one is in the vat.
pub fn Bench.put_on(edit self, take other: Skein, by: Person = :student) {
  claim @work == other and not @is_dipping()
  claim by == :teacher or (@owner == :student and @to_save == @work)

  before = replace(edit @work, other)
  @last_dip = none
  @finish(:replace, by, before)
}

pub fn Bench.can_undo(self) -> Bool { @history.can_undo() }

pub fn Bench.undo(edit self) {
  // Going from one of the teacher's skeins to another saves nothing. Any other change is saved.
  claim if @work == old @work or (old @owner == :teacher and @owner == :teacher) {
    @to_save == old @to_save
  } else {
    @to_save == @work
  }

  var back = Earlier { work: @work, owner: @owner }
  @history.undo(edit back)
  before = replace(edit @work, back.work)
  (@last_dip, @open_group) = (none, none)
  @finish(:undo(back.owner), :student, before)
}

// Every change ends here, and nothing else sets the owner or gives a skein to save.
fn Bench.finish(edit self, change: Change, by: Person, take before: Skein) {
  (is_altered, earlier_owner) = (before != @work, @owner)
  if is_altered and change is not :undo(_) {
    @record(Earlier { work: before, owner: earlier_owner }, undo_group(change, by))
  }

  @owner = owner_after(change, by, is_altered, earlier_owner)
  is_students = earlier_owner == :student or @owner == :student
  if is_saved(change, by, is_altered, is_students) { @to_save = @work }
}

// A change that goes on with the open group is undone along with the rest of it.
fn Bench.record(edit self, take earlier: Earlier, group: UndoGroup?) {
  if group is none or group != @open_group { @history.record(earlier) }
  @open_group = group
}
