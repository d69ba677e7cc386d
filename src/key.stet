// The line under the room that says how to read it.
import markup
import ./colors
import ./file_kinds { only_finds_days }
import ./geometry { Point, Rect }
import ./lettering { Words }
import ./marks
import ./rulers { Ruler }
import ./timed_ledger { TimedLedger }

fn note(text: Str) -> Words { Words { text, size: 130, color: colors.faded_ink } }

pub fn draw(strip: Rect, tile: Ruler, timed: TimedLedger, gap_count: Size) -> Html {
  middle = strip.center().y
  how = note("Each row shoves the mixer toward its wall, as far as its amount.")
  ruler_left = Point { x: strip.left + how.width() + 900, y: middle }
  tile_name = note("A tile:")
  missing = note(what_is_missing(timed, gap_count))
  gaps_left = strip.right - missing.width()
  gap_points: List<Point> = if gap_count == 0 {
    []
  } else {
    [Point { x: gaps_left - 130, y: middle }]
  }

  """
    {how.draw(Point { x: strip.left, y: middle - 100 })}{tile_name.draw(ruler_left.moved(-tile_name.width() - 60, -100))}
    {tile.draw(ruler_left, gaps_left - 300 - ruler_left.x)}{marks.draw_gaps(gap_points, 85)}{missing.draw(Point { x: gaps_left, y: middle - 100 })}
    """
}

fn what_is_missing(timed: TimedLedger, gap_count: Size) -> Text {
  if gap_count > 0 { return "{gap_count.with_noun("gap", "gaps")} in the rows" }
  if only_finds_days(timed) { "No days are missing." } else { "No rows are missing." }
}

// The key's second line, for a shop that says when it's open.
pub fn draw_opening(corner: Point, width: Int, notice: Str, out_of_hours: Size) -> Html {
  hours = Words { ..note(notice), color: colors.ink }
  if out_of_hours == 0 { return hours.within(width).draw(corner) }
  count = note("{out_of_hours.with_noun("row", "rows")} out of hours")
  room = width - count.width()
  "{hours.within(room - 200).draw(corner)}{count.draw(corner.moved(room, 0))}"
}
