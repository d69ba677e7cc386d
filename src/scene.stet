// Everything on the floor: the trail, the marks on it and the labels around it.
import markup
import ./beats
import ./bends { Bend }
import ./bunting { Bunting }
import ./chalk { Stick }
import ./changes { Change }
import ./clearance { stays_out }
import ./colors
import ./cycles { Cycle, english_name }
import ./floor_plan { FloorPlan, Request, elbow_room }
import ./flour
import ./gaps { Gap, GapLabel }
import ./geometry { Point, Rect }
import ./ledger { Ledger }
import ./lettering { Words }
import ./marks { Tag }
import ./mixer { Mixer }
import ./records { Record }
import ./room
import ./stamps { Stamp }

// What there is to say about a walk. `points` has the start, and then a point for each row.
pub data Story {
  cycle: Cycle,
  turns: Size,
  points: List<Point>,
  sticks: List<Stick>,
  gaps: List<Gap>,
  gap_labels: List<GapLabel>,
  bends: List<Bend>,
  records: List<Record>,
}

// `under` is drawn before the trail, so that it can't hide any.
type Scene { plan: FloorPlan, under: List<Html> = [], over: List<Html> = [] }

// What's placed first gets the best room.
pub fn draw(ledger: Ledger, story: Story) -> Html {
  // The labels and the mixer are drawn in boxes of their own size, off the trail that's drawn.
  claim before chalk.draw_trail(drawn, _, width) { drawn == story.points and width < elbow_room }
  claim before Tag.draw(tag, rect) { is_room_for(tag.width(), tag.height(), rect, story.points) }
  claim before Bunting.draw(flags, rect) {
    is_room_for(flags.width(), flags.height(), rect, story.points)
  }

  claim before Mixer.draw(runaway) {
    is_room_for(mixer.width(runaway.zoom), mixer.height(runaway.zoom), runaway.rect, story.points)
  }

  claim never uses Words.draw except [Tag.draw, Bunting.draw]

  points = story.points
  var scene = Scene { plan: FloorPlan(room.floor, points) }
  scene.add_mixer(points)
  for rank, record in story.records {
    scene.add_flour(points[record.end], if rank == 0 { 520 } else { 380 })
  }

  for bend in story.bends {
    scene.add_bunting(points[bend.row], bunting_for(ledger, story.cycle, bend))
  }

  scene.add_tag(points[0], Tag("start", date_text(ledger, ledger.first()), colors.white_chalk))
  for record in story.records {
    tag = Tag(
      "record {ledger.unit.text(record.total)}",
      date_text(ledger, record.at),
      colors.white_chalk,
    )
    scene.add_tag(points[record.end], tag)
  }

  for label in story.gap_labels {
    scene.add_tag(points[label.after], Tag("missing", label.text, colors.missing_chalk))
  }

  trail = chalk.draw_trail(points, story.sticks, chalk_width(story.turns))
  gap_marks = marks.draw_gaps(story.gaps.map(gap => points[gap.after]), gap_radius(story.gaps.size))
  "{scene.under}{trail}{marks.draw_start(points[0], 65)}{scene.over}{gap_marks}"
}

spec fn is_room_for(width: Int, height: Int, rect: Rect, trail: [Point]) -> Bool {
  rect.right - rect.left == width
    and rect.bottom - rect.top == height
    and stays_out(trail, rect.grown(elbow_room))
}

fn date_text(ledger: Ledger, at: Stamp) -> Text {
  if beats.are_monthly(ledger) { at.month_text() } else { at.day_text(ledger.spans_years()) }
}

pub fn bunting_for(ledger: Ledger, cycle: Cycle, bend: Bend) -> Bunting {
  claim tells_of(result.caption.text, cycle, bend.change)

  at = ledger.rows[bend.row].at
  caption = match bend.change {
    :sets_off(place) => "sets off for {cycle.place_name(place)}"
    :veers(place) => "veers to {cycle.place_name(place)}"
    :leaves(place) => "leaves {cycle.place_name(place)}"
    :evens_out => "evens out"
    :tightest => "tightest turn"
  }

  Bunting(
    at.day_text(with_year: false),
    if ledger.spans_years() { "{at.date().year}: {caption}" } else { caption },
  )
}

// The caption ends by saying what changed, with the name of that change's own place.
spec fn tells_of(caption: [u8], cycle: Cycle, change: Change) -> Bool {
  match change {
    :sets_off(place) => caption.ends_with("sets off for " + english_name(cycle, place))
    :veers(place) => caption.ends_with("veers to " + english_name(cycle, place))
    :leaves(place) => caption.ends_with("leaves " + english_name(cycle, place))
    :evens_out => caption.ends_with("evens out")
    :tightest => caption.ends_with("tightest turn")
  }
}

// A walk of many turns has small loops, which a thick line or a large mark would fill in.
table chalk_width(turns: Int) -> Int {
  0..=15   => 48
  16..=120 => 36
  else     => 22
}

table gap_radius(gaps: Int) -> Int {
  0..=20  => 85
  21..=60 => 55
  else    => 38
}

// A label with no room anywhere is left out, since it may not cover the trail.
fn Scene.add_tag(edit self, anchor: Point, tag: Tag) {
  request = Request { anchor, width: tag.width(), height: tag.height(), nearest: 380 }
  rect = @plan.place(request) else return
  @under.push(marks.draw_leader(anchor, rect, tag.what.color))
  @add_label(tag.draw(rect))
}

// The mixer stands just off the end of the trail, so that it hides none. If the trail leaves no
// room nearby, a smaller one is sure to fit between the trail's frame and the wall.
fn Scene.add_mixer(edit self, points: [Point]) {
  end = points[points.size - 1]
  turn = points[points.size * 9 / 10 - 1].heading_to(end)
  for (zoom, farthest) in [(10, 700), (7, 1500), (5, room.floor.width())] {
    request = Request {
      anchor: end,
      width: mixer.width(zoom),
      height: mixer.height(zoom),
      nearest: 120,
      farthest,
      turn,
    }

    rect = @plan.place(request) else continue
    runaway = Mixer { rect, zoom, faces_left: rect.center().x < end.x }
    @add_cord(runaway)
    @under.push(marks.draw_hops(end, runaway.feet()))
    @over.push(runaway.draw())
    return
  }

  panic("the smallest mixer fits outside the trail's frame")
}

// The cord lies as nearly behind the mixer as it can on bare floor, or else under the trail.
fn Scene.add_cord(edit self, runaway: Mixer) {
  swings = [0.0, 0.06, -0.06, 0.12, -0.12, 0.18, -0.18, 0.25, -0.25]
  cords = [1900, 1200].flat_map(
    length => swings.map(swing => runaway.cord(runaway.behind() + swing, length))
  )
  cord = cords.max_by(each => each.count(point => @plan.is_bare(point, 200)))
    else panic("there are several")
  @under.push(mixer.draw_cord(cord))
  @plan.add_prop(Rect.around(cord[cord.size - 1], 500, 500))
  @plan.add_string(cord)
}

fn Scene.add_flour(edit self, center: Point, radius: Int) {
  @under.push(flour.draw_burst(center, radius))
  @plan.add_prop(Rect.around(center, radius * 7 / 4, radius * 7 / 4))
}

fn Scene.add_bunting(edit self, anchor: Point, flags: Bunting) {
  @over.push(bunting.draw_pin(anchor))
  request = Request { anchor, width: flags.width(), height: flags.height(), nearest: 300 }
  rect = @plan.place(request) else return
  @under.push(marks.draw_leader(anchor, rect, colors.paper))
  @add_label(flags.draw(rect))
}

fn Scene.add_label(edit self, drawing: Html) { @over.push("<g class=\"label\">\n{drawing}</g>\n") }
