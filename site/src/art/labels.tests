import ../helpers/geometry { distance_to_line, pin_clearance }
import ../rules/glimpses { Spot }
import ../rules/travelers { Traveler }
import ./camera { close_on }
import ./shape { Shape }

// Where a line goes depends only on the spot and on how many layers there are, so these are the
// lines of every glimpse and every replay that a traveler can have there.
fn close_ups(traveler: Traveler, spot: Spot) -> List<List<Leader>> {
  glimpse = Glimpse { spot, layers: Garment.all[..=traveler.depth] }
  shot = close_on(spot, traveler.layers) else panic("every spot has a close-up")
  (patch, view_from) =
    (Shape { layers: traveler.layers, angle: shot.angle }.place(spot), shot.placement())
  rows = glimpse.layers.size
  whole = List.filled_by(rows, row => leader(glimpse, row, row, rows, patch, view_from))
  replays = List.filled_by(rows - 1, outer => {
    List.filled_by(2, row => leader(glimpse, outer + row, row, 2, patch, view_from))
  })

  [whole].list() + replays
}

fn is_left_of(point: Point, line: Leader) -> Bool {
  (line.end.x - line.pin.x) * (point.y - line.pin.y)
    < (line.end.y - line.pin.y) * (point.x - line.pin.x)
}

fn straddles(line: Leader, other: Leader) -> Bool {
  is_left_of(line.pin, other) != is_left_of(line.end, other)
}

test "in every close-up, each pin is clear of the labels and the other lines, and no lines cross" {
  for lines in close_ups(each(Traveler.all), each(Spot.all)) {
    for row, own in lines {
      expect own.pin.x + pin_clearance <= left_edge
      for other, line in lines {
        if other == row { continue }
        expect distance_to_line(own.pin, line.pin, line.end) >= pin_clearance
        expect not (straddles(own, line) and straddles(line, own))
      }
    }
  }
}
