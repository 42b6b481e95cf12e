// A tying plan, which tells a student how to make a picture from white thread.
import ./dye
import ./recipe { Bath, Picture }
import ./skein { Skein, Spot, spot_count }

// A run of baths in one dye, with the same ties throughout. `chart` is the skein as it goes into
// the first of them. The counts are of spots, since the step before.
pub data Step { first: Bath, dips: Int, chart: Skein, to_tie: Int, to_untie: Int }

// A dye has one step, unless its spots are to end at different depths. No one set of ties could
// give those, so it then has a step for each depth.
pub fn steps(picture: Picture) -> List<Step> {
  // Each bath has just those spots tied that are to end with fewer dips of its dye.
  claim result.flat_map(step => baths_in(step)) == named(picture.baths())
  claim every step in result { has_its_ties(step, picture) }

  // No step is empty, and none could have been joined to the one before.
  claim every step in result { step.dips >= 1 }
  claim every at in 1..result.size {
    result[at - 1].first.color != result[at].first.color
      or result[at - 1].chart.ties != result[at].chart.ties
  }

  // Starting from a white skein, each chart has the colors that the steps before it leave, and each
  // count is true of the ties. The last step leaves the picture.
  claim every at, step in result { follows(step, result[..at].last()) }
  claim every spot in 0..spot_count { shade_after(result.last(), spot) == picture.shades[spot] }

  var work = Skein(), plan = List<Step>()
  baths = picture.baths()
  for at, bath in baths {
    invariant picture.is_dyed_by(work, baths[..at])
    invariant plan.flat_map(step => baths_in(step)) == named(baths[..at])
    invariant if plan.last() is some(step) {
      at > 0
        and step.first.color == baths[at - 1].color
        and step.first.depth + step.dips - 1 == baths[at - 1].depth
    } else {
      at == 0
    }

    invariant every step in plan { step.dips >= 1 and has_its_ties(step, picture) }
    invariant every done, step in plan { follows(step, plan[..done].last()) }
    invariant every spot in 0..spot_count {
      work.shades[spot] == shade_after(plan.last(), spot)
        and work.ties[spot] == was_tied(plan.last(), spot)
    }

    before = copy work
    picture.tie_for(edit work, bath)
    if bath.depth > 1 and work.ties == before.ties {
      spec earlier = plan[..plan.size - 1]
      plan[plan.size - 1].dips += 1

      // Only the last step has changed, so only its baths have.
      prove plan == earlier + [plan[earlier.size]]
      proof flat_map_join(earlier, [plan[earlier.size]], step => baths_in(step))
    } else {
      plan.push(Step {
        first: bath,
        dips: 1,
        chart: work,
        to_tie: count_tied(work, but_not: before),
        to_untie: count_tied(before, but_not: work),
      })
    }

    work.dip(bath.color)
  }

  plan
}

fn count_tied(work: Skein, but_not: Skein) -> Int {
  claim result
    == range_list(0, spot_count).count(spot => work.ties[spot] and not but_not.ties[spot])

  var count = 0
  for spot in 0..spot_count {
    if work.ties[spot] and not but_not.ties[spot] { count += 1 }
  }

  count
}

// Each bath's dye and depth.
spec fn named(baths: [Bath]) -> [(dye.Dye, Int)] { baths.map(bath => (bath.color, bath.depth)) }

spec fn baths_in(step: Step) -> [(dye.Dye, Int)] {
  range_list(0, step.dips).map(more => (step.first.color, step.first.depth + more))
}

spec fn has_its_ties(step: Step, picture: Picture) -> Bool {
  every depth in step.first.depth..step.first.depth + step.dips {
    every spot in 0..spot_count {
      step.chart.ties[spot] == (dye.dips(picture.shades[spot], step.first.color) < depth)
    }
  }
}

// Before the first step, the skein is white and has no ties.
spec fn shade_after(last: Step?, spot: Spot) -> dye.Shade {
  step = last else return dye.undyed
  shade = step.chart.shades[spot]
  if step.chart.ties[spot] { shade } else { dipped_times(shade, step.first.color, step.dips) }
}

spec fn dipped_times(shade: dye.Shade, color: dye.Dye, times: Int) -> dye.Shade {
  if times <= 0 { shade } else { dye.dipped(dipped_times(shade, color, times - 1), color) }
}

spec fn was_tied(last: Step?, spot: Spot) -> Bool { last is some(step) and step.chart.ties[spot] }

spec fn follows(step: Step, last: Step?) -> Bool {
  spots = range_list(0, spot_count)
  step.to_tie == spots.count(spot => step.chart.ties[spot] and not was_tied(last, spot))
    and step.to_untie == spots.count(spot => was_tied(last, spot) and not step.chart.ties[spot])
    and every spot in 0..spot_count { step.chart.shades[spot] == shade_after(last, spot) }
}

pub fn Step.heading(self, number: Int) -> Text {
  name = "{number}. {@first.color.label}"
  if @dips == 1 { name } else { "{name}, {@dips} dips" }
}

pub fn Step.instruction(self) -> Text {
  // Each count comes after a space, and only 0 starts with that digit.
  claim not result.contains(" 0")

  match (@to_tie, @to_untie) {
    (0, 0) => "Nothing to tie or untie."
    (_, 0) => "Tie {@to_tie.with_noun("spot")}."
    (0, _) => "Untie {@to_untie.with_noun("spot")}."
    else => "Tie {@to_tie.with_noun("spot")}, and untie {@to_untie.with_commas()}."
  }
}

pub fn summary(plan: [Step], width: Int) -> Text {
  if plan.is_empty() {
    return "This skein is white, and needs no dyeing. Weave it {width} ends wide."
  }

  baths = plan.sum(step => step.dips)
  "Take a white skein through {baths.with_noun("bath")}, cut the ties, and weave it {width} ends wide. "
    + "Each step is one dip, unless its heading says more. Its chart shows the skein as it goes into "
    + "that step, with a dot on every tied spot. Columns are numbered along the bottom, and bundles "
    + "up the side."
}
