// Measures a file's ordinary ups and downs, by how each turn differs from the next. It takes
// medians where it can, so that holidays and changes of habit don't count.
import math
import ./habits { Habit }

// Even in a file that never varies, 2% up or down means nothing.
const least_variance = 0.02 * 0.02

// How many steps from turn to turn show whether this part of the file is a rough one.
const window = 16

pub fn median(values: [F64]) -> F64 { values.sorted_by(value => value)[values.size / 2] }

// Scales the variance of each share of these single turns to fit how they vary. That's by the whole
// file, unless its place or its part of the file is clearly rougher.
pub fn measure(edit turns: [Habit], places: Size) {
  var by_step = List<F64?>(), by_place = List.filled(places, List<F64>())
  var lumpy_steps = List<F64>()
  for i in 1..turns.size {
    step = turns[i - 1].difference(turns[i])
    by_step.push(step.map(each => each.chi_square() / median_chi_square(each.freedom)))
    some(difference) = step else continue
    if turns[i].is_lumpy {
      lumpy_steps.push(difference.chi_square() / difference.freedom)
    }

    // Scaling the two turns to match used up one degree of freedom, of which each place had a part.
    usual = median_chi_square(1.0) * difference.freedom / (difference.freedom + 1.0)
    for place, each in difference.squares {
      if each is some(square) { by_place[place].push(square / usual) }
    }
  }

  // With a few lumps, most steps may be nothing and the rest large, which a median would miss.
  mean = if lumpy_steps.is_empty() { 0.0 } else { math.sum(lumpy_steps) / F64(lumpy_steps.size) }
  of_file = max(mean, low_median(by_step.filter_map(each => each), 0.0))
  of_place = by_place.map(variances => max(of_file, low_median(variances, 2.5)))
  for i in 0..turns.size {
    start = (i - window / 2).clamp(0, max(by_step.size - window, 0))
    nearby = low_median(by_step[start..].first_items(window).filter_map(each => each), 1.0)

    // A turn is matched to others at the places that it has, and a few lumps make a poor match.
    sparseness = if turns[i].is_lumpy { F64(places) / F64(turns[i].share_count()) } else { 1.0 }
    turns[i].set_variances((place, variance) => {
      max(variance * max(of_place[place], nearby) * sparseness, least_variance)
    })
  }
}

fn median_chi_square(freedom: F64) -> F64 { freedom * (1.0 - 2.0 / (9.0 * freedom)).powi(3) }

// The median of a few variances is itself uncertain, so this takes off a margin, which shrinks as
// there are more of them.
fn low_median(variances: [F64], margin: F64) -> F64 {
  if variances.is_empty() { return 0.0 }
  median(variances) / (1.0 + margin / F64(variances.size).sqrt())
}
