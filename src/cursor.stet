// Moves the selection among the words that can be changed.
import ./typeset { Span }

pub type Direction = left | right | up | down

// `stops` are the slots that can be selected, in reading order, and `spans` says where every slot
// is. Left and right go round the paragraph. Up and down go to the nearest word of the nearest line
// that has one, and stay put at the edge.
pub fn move(stops: [Size], spans: [Span], from: Size, direction: Direction) -> Size {
  here = spans[from]
  target: Size? = match direction {
    :left => stops.last_where(stop => stop < from) else stops.last()
    :right => stops.first_where(stop => stop > from) else stops.first()
    :up => nearest(stops.filter(stop => spans[stop].row < here.row), spans, here)
    :down => nearest(stops.filter(stop => spans[stop].row > here.row), spans, here)
  }

  target else from
}

fn nearest(stops: [Size], spans: [Span], here: Span) -> Size? {
  stops.min_by(stop => {
    there = spans[stop]
    ((there.row - here.row).abs(), (there.start + there.end - here.start - here.end).abs())
  })
}
