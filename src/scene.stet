// Everything on the floor: the trail, the marks on it and the labels around it.
import markup
import ./beats { Beat }
import ./chalk { Stick }
import ./colors
import ./floor_plan { FloorPlan, Request }
import ./gaps { Gap }
import ./geometry { Point, Rect }
import ./ledger { Ledger }
import ./marks { Tag }
import ./room

// Every gap is marked, but only the longest few are spelled out.
const max_gap_tags = 3

// `under` is drawn before the trail, so that it can't hide any.
type Scene { plan: FloorPlan, under: List<Html> = [], labels: List<Html> = [] }

// `points` has the start, and then a point for each row.
pub fn draw(ledger: Ledger, points: [Point], sticks: [Stick], gaps: [Gap]) -> Html {
  var scene = Scene { plan: FloorPlan(room.floor, points) }
  with_year = ledger.spans_years()
  scene.add_tag(points[0], Tag("start", ledger.first().day_text(with_year), colors.white_chalk))
  beat = Beat.of(ledger)
  for gap in gaps.sorted_by(each => -each.days()).first_items(max_gap_tags) {
    scene.add_tag(
      points[gap.after],
      Tag("missing", gap.text(beat, with_year), colors.missing_chalk),
    )
  }

  trail = chalk.draw_trail(points, sticks, chalk_width(ledger))
  gap_marks =
    marks.draw_gaps(gaps.map(gap => points[gap.after]), if gaps.size > 20 { 50 } else { 85 })
  "{scene.under}{trail}{marks.draw_start(points[0], 65)}{gap_marks}{scene.labels}"
}

// A long walk has small loops, which a thick line would fill in.
fn chalk_width(ledger: Ledger) -> Int {
  match ledger.last().day - ledger.first().day {
    0..=100 => 44
    101..=800 => 32
    else => 20
  }
}

// A label with no room anywhere is left out, since it may not cover the trail.
fn Scene.add_tag(edit self, anchor: Point, tag: Tag) {
  request = Request { anchor, width: tag.width(), height: tag.height(), nearest: 380 }
  rect = @plan.place(request) else return
  @under.push(marks.draw_leader(anchor, rect, tag.what.color))
  @add_label(tag.draw(rect))
}

fn Scene.add_label(edit self, drawing: Html) {
  @labels.push("<g class=\"label\">\n{drawing}</g>\n")
}
