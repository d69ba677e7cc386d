// Tells a change of habit from a weekly routine.
//
// By the day, a Friday can be unlike a Thursday every week, and that's no change. So the weekdays
// are put in groups that are alike, and a day is compared with the other days of its group.
import math
import ./habits { Habit, least_shift, most_by_chance }
import ./legs { Switch, shortest_leg }
import ./openings { Weekday, weekday_of }
import ./takings { Takings }

// The habit of each day that shows one. Their noise isn't measured, so only their shares are
// compared.
type Diary = Map<Int, Habit>

data GroupSwitch { group: List<Weekday>, switch: Switch }

// Days that are under half of a change apart are as good as the same.
const as_good_as_same = least_shift / 2.0

// Switches this close are taken for the same change. A group of one weekday may date it this far
// from where the other groups do, or from where all of the days together do.
const most_days_apart = 28

fn are_one_change(switch: Switch, other: Switch) -> Bool {
  (switch.day - other.day).abs() <= most_days_apart
}

pub fn find_switches(takings: Takings) -> List<Switch> {
  if takings.cycle is not :day { return legs.find_switches(takings, shortest_leg, _ => true) }

  // A long file's diary is large, so it isn't kept while the legs are cut.
  groups = alike_weekdays(diary_of(takings), takings.places.size)
  weekdays = groups.flat_map(group => group)
  of_all_days = switches_on(takings, weekdays)
  if groups.size <= 1 { return of_all_days }

  by_group = groups.flat_map(group => {
    switches_on(takings, group).map(switch => GroupSwitch { group, switch })
  })

  found = gather(by_group).filter_map(together => as_one(together, weekdays.size))

  // A habit of a week or two gives a small group too few turns, but may stand out from the routine.
  diary = diary_of(takings)
  missed = of_all_days.filter(switch => {
    not found.any(other => are_one_change(switch, other)) and is_news(diary, switch)
  })

  (found + missed).sorted_by(switch => switch.day)
}

// Only a habit that lasts a week can be told from a routine.
fn switches_on(takings: Takings, weekdays: [Weekday]) -> List<Switch> {
  shortest = max(weekdays.size, shortest_leg)
  legs.find_switches(takings, shortest, day => weekdays.has(weekday_of(day)))
}

fn diary_of(takings: Takings) -> Diary {
  Map.of_pairs(takings.periods.filter_map(taken => some((taken.day, try takings.habit_in(taken)))))
}

// A weekday that never shows a habit is in no group.
fn alike_weekdays(diary: Diary, places: Size) -> List<List<Weekday>> {
  var groups = List<List<Weekday>>()
  for weekday in 0..7 {
    days = diary.keys().filter(day => weekday_of(day) == weekday)
    if days.is_empty() { continue }
    alike = groups.find_where(group => {
      not group.any(other => are_unlike(diary, days, other - weekday, places))
    })

    if alike is some(i) { groups[i].push(weekday) } else { groups.push([weekday]) }
  }

  groups
}

// Whether these days, and those that are `offset` days from them, are each more like their own
// weekday a week later than like the other. Each week has a vote from -1 to 1, so that no holiday
// or change of habit can decide it.
fn are_unlike(diary: Diary, days: [Int], offset: Int, places: Size) -> Bool {
  votes = days.filter_map(day => {
    (first, next_first) = (try diary.get(day), try diary.get(day + 7))
    (second, next_second) = (try diary.get(day + offset), try diary.get(day + offset + 7))
    own = distance(first, next_first) + distance(second, next_second)
    crossed = distance(first, next_second) + distance(second, next_first)
    some((crossed - own) / (crossed + own))
  })

  // By chance, a vote's standard deviation is about 0.8 over the root of the number of places.
  math.sum(votes) > most_by_chance * 0.8 * (F64(votes.size) / F64(places)).sqrt()
}

fn distance(from: Habit, to: Habit) -> F64 { max(from.shift_to(to), as_good_as_same).powi(2) }

// Puts together the switches of different groups that are the same change, in order of time.
fn gather(found: [GroupSwitch]) -> List<List<GroupSwitch>> {
  var changes = List<List<GroupSwitch>>()
  for next in found.sorted_by(each => each.switch.day) {
    if edit changes.last() is some(together)
        and together.any(each => are_one_change(each.switch, next.switch))
        and together.all(each => each.group != next.group) {
      together.push(next)
    } else {
      changes.push([next])
    }
  }

  changes
}

// The switch in the average day of the weekdays that changed, which is none if it's too slight.
fn as_one(together: [GroupSwitch], weekdays: Int) -> Switch? {
  var before = together[0].switch.before, after = together[0].switch.after, changed = 0
  for GroupSwitch { group, switch } in together {
    way = F64(group.size) / F64(changed + group.size)
    (some(from), some(to)) =
      (before.mixed(switch.before, way), after.mixed(switch.after, way)) else continue
    before = from
    after = to
    changed += group.size
  }

  if before.shift_to(after) < shift_needed(changed, weekdays) { return none }

  // The weekdays all show it within a week of the first, unless chance has misled a few.
  days = together.flat_map(each => each.group.map(_ => each.switch.day))
  first = together.first_where(each => each.switch.day > days[days.size / 2] - 7)
    else panic("the middle one is")
  Switch { ..first.switch, before, after }
}

// It takes this many weekdays for their change to be judged apart from the rest of the week.
const fewest_weekdays_apart = 3

// How far the average day of the weekdays that changed has to move, in a week of `weekdays` days.
fn shift_needed(changed: Int, weekdays: Int) -> F64 {
  // So few have to move the whole week's shares by as much as any change does.
  if changed < fewest_weekdays_apart { return F64(weekdays) / F64(changed) * least_shift }

  // Each group's own habit has changed by enough. But one's rush may have moved to the hour that
  // another's left, so this only asks that the days aren't as good as the same.
  as_good_as_same
}

// Whether each day of the switch's first week, or all but one, has moved over halfway to the new
// habit since the week before.
fn is_news(diary: Diary, switch: Switch) -> Bool {
  rises = switch.before.rises_to(switch.after)
  moves = List.filled_by(7, i => switch.day + i).filter_map(day => {
    own = (try diary.get(day - 7)).rises_to(try diary.get(day))
    some(math.sum(List.filled_by(rises.size, place => own[place] * rises[place])))
  })

  halfway = math.sum_of(rises, rise => rise * rise) / 2.0
  moves.count(move => move > halfway) >= max(moves.size - 1, shortest_leg)
}
