// Measures a file's ordinary ups and downs, by how each turn differs from the next. It takes
// medians where it can, so that holidays and changes of habit don't count.
import ./habits { Habit }

// Even in a file that never varies, 2% up or down means nothing.
const least_variance = 0.02 * 0.02

// How many steps from turn to turn show whether this part of the file is a rough one.
const window = 16

pub fn median(values: [F64]) -> F64 { values.sorted_by(value => value)[values.size / 2] }

// Scales the variance of each share of these single turns to fit how they vary. That's by the whole
// file, unless its place or its part of the file is clearly rougher.
pub fn measure(edit turns: [Habit], places: Size) {
  require not turns.is_empty()

  // All of a file's turns vary in the same way.
  variation = turns[0].variation
  var by_step = List<F64?>(), by_place = List.filled(places, List<F64>()), by_freedom = List<F64>()
  for i in 1..turns.size {
    difference = turns[i - 1].difference(turns[i]) else {
      by_step.push(none)
      continue
    }

    chi_square = difference.chi_square()
    by_step.push(chi_square / median_chi_square(difference.freedom))
    by_freedom.push(chi_square / difference.freedom)

    // Scaling the two turns to match used up one degree of freedom, of which each place had a part.
    usual = median_chi_square(1.0) * difference.freedom / (difference.freedom + 1.0)
    for place, each in difference.squares {
      if each is some(square) { by_place[place].push(square / usual) }
    }
  }

  of_file =
    max(variation.least_noise(by_freedom), low_median(by_step.filter_map(each => each), 0.0))
  of_place = by_place.map(variances => max(of_file, low_median(variances, 2.5)))
  for i in 0..turns.size {
    start = (i - window / 2).clamp(0, max(by_step.size - window, 0))
    nearby = low_median(by_step[start..].first_items(window).filter_map(each => each), 1.0)
    sparseness = variation.sparseness(turns[i].share_count(), places)
    turns[i].set_variances((place, variance) => {
      max(variance * max(of_place[place], nearby) * sparseness, least_variance)
    })
  }
}

fn median_chi_square(freedom: F64) -> F64 { freedom * (1.0 - 2.0 / (9.0 * freedom)).powi(3) }

// The median of a few variances is itself uncertain, so this takes off a margin, which shrinks as
// there are more of them.
fn low_median(variances: [F64], margin: F64) -> F64 {
  if variances.is_empty() { return 0.0 }
  median(variances) / (1.0 + margin / F64(variances.size).sqrt())
}
