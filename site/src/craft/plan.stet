// A tying plan, which tells a student how to make a picture from white thread.
import ./dye
import ./recipe { Bath, Picture }
import ./skein { Skein, Spot, spot_count }

// `chart` is the skein as it goes into the bath. The counts are of spots, since the bath before.
pub data Step { bath: Bath, chart: Skein, to_tie: Int, to_untie: Int }

pub fn steps(picture: Picture) -> List<Step> {
  // Each bath has just those spots tied that are to end with fewer dips of its dye.
  claim result.map(step => step.bath) == picture.baths()
  claim every step in result { has_its_ties(step, picture) }

  // Starting from a white skein, each chart has the colors that the baths before it leave, and each
  // count is true of the ties. The last bath leaves the picture.
  claim every at, step in result { follows(step, result[..at].last()) }
  claim every spot in 0..spot_count { shade_after(result.last(), spot) == picture.shades[spot] }

  var work = Skein(), plan = List<Step>()
  baths = picture.baths()
  for at, bath in baths {
    invariant picture.is_dyed_by(work, baths[..at])
    invariant every done, step in plan { follows(step, plan[..done].last()) }
    invariant every spot in 0..spot_count {
      work.shades[spot] == shade_after(plan.last(), spot)
        and work.ties[spot] == was_tied(plan.last(), spot)
    }

    before = copy work
    picture.tie_for(edit work, bath)
    plan.push(Step {
      bath,
      chart: work,
      to_tie: count_tied(work, but_not: before),
      to_untie: count_tied(before, but_not: work),
    })

    work.dip(bath.color)
  }

  plan
}

fn count_tied(work: Skein, but_not: Skein) -> Int {
  claim result
    == range_list(0, spot_count).count(spot => work.ties[spot] and not but_not.ties[spot])

  var count = 0
  for spot in 0..spot_count {
    if work.ties[spot] and not but_not.ties[spot] { count += 1 }
  }

  count
}

spec fn has_its_ties(step: Step, picture: Picture) -> Bool {
  every spot in 0..spot_count {
    step.chart.ties[spot] == (dye.dips(picture.shades[spot], step.bath.color) < step.bath.depth)
  }
}

// Before the first bath, the skein is white and has no ties.
spec fn shade_after(last: Step?, spot: Spot) -> dye.Shade {
  step = last else return dye.undyed
  shade = step.chart.shades[spot]
  if step.chart.ties[spot] { shade } else { dye.dipped(shade, step.bath.color) }
}

spec fn was_tied(last: Step?, spot: Spot) -> Bool { last is some(step) and step.chart.ties[spot] }

spec fn follows(step: Step, last: Step?) -> Bool {
  spots = range_list(0, spot_count)
  step.to_tie == spots.count(spot => step.chart.ties[spot] and not was_tied(last, spot))
    and step.to_untie == spots.count(spot => was_tied(last, spot) and not step.chart.ties[spot])
    and every spot in 0..spot_count { step.chart.shades[spot] == shade_after(last, spot) }
}

pub fn Step.title(self) -> Text {
  match @bath.depth {
    1 => "{@bath.color.label}"
    2 => "{@bath.color.label} again"
    else => "{@bath.color.label} a third time"
  }
}

pub fn Step.instruction(self) -> Text {
  match (@to_tie, @to_untie) {
    (0, 0) => "Nothing to tie or untie."
    (_, 0) => "Tie {@to_tie.with_noun("spot")}."
    (0, _) => "Untie {@to_untie.with_noun("spot")}."
    else => "Tie {@to_tie.with_noun("spot")}, and untie {@to_untie.with_commas()}."
  }
}

pub fn summary(plan: [Step], width: Int) -> Text {
  if plan.is_empty() {
    return "This skein is white, and needs no dyeing. Weave it {width} ends wide."
  }

  "Take a white skein through {plan.size.with_noun("bath", "baths")}, cut the ties, and weave it "
    + "{width} ends wide. Each chart shows the skein as it goes into its bath, with a dot on every "
    + "tied spot. Columns are numbered along the bottom, and bundles up the side."
}
