// Finds room for the years beside a chart's rings. It's all in pixels, from the plot's top left.

// This also allows for a ring's place having been rounded to a whole pixel.
const gap = 2

pub data Area { x: Int = 0, y: Int = 0, width: Int, height: Int }

spec fn Area.has(self, x: Int, y: Int) -> Bool {
  @x <= x <= @x + @width and @y <= y <= @y + @height
}

spec fn Area.covers(self, other: Area) -> Bool {
  any x: Int {
    any y: Int { @has(x, y) and other.has(x, y) }
  }
}

fn Area.is_clear_of(self, other: Area) -> Bool {
  @x + @width + gap <= other.x
    or other.x + other.width + gap <= @x
    or @y + @height + gap <= other.y
    or other.y + other.height + gap <= @y
}

// `spots` are where the ring's year could go, with the best first.
pub data Label { ring: Area, spots: List<Area> }

// A year goes over a peak or under a low point if it can, since the line isn't there. It stays
// inside the plot, because other years are written around that.
pub fn Label.new(ring: Area, is_peak: Bool, width: Int, height: Int, plot: Area) -> Label {
  (left, right) = (ring.x - gap - width, ring.x + ring.width + gap)
  (above, below) = (ring.y - gap - height, ring.y + ring.height + gap)
  (center, level) = ((left + right) / 2, (above + below) / 2)
  (outer, inner) = if is_peak { (above, below) } else { (below, above) }
  second_row = if is_peak { above - gap - height } else { below + height + gap }
  corners = [
    (center, outer),
    (center - width / 2, outer),
    (center + width / 2, outer),
    (center, second_row),
    (left, level),
    (right, level),
    (center, inner),
    (center - width / 2, inner),
    (center + width / 2, inner),
  ]
  spots = corners
    .map(((x, y)) => Area { x: min(max(x, 0), plot.width - width), y, width, height })
    .filter(spot => spot.x >= 0 and 0 <= spot.y <= plot.height - height)
  Label { ring, spots }
}

// Returns each label's place, or none if there's no room for it.
pub fn place(labels: [Label]) -> List<Area?> {
  claim result.size == labels.size

  // No year covers a ring, or another year.
  claim every i, placed in result {
    if placed is some(spot) {
      labels[i].spots.has(spot)
        and (every label in labels { not spot.covers(label.ring) })
        and every earlier in result[..i] {
          if earlier is some(other) { not spot.covers(other) }
        }
    }
  }

  // A label gives way only to the rings, and to the labels before it in the list.
  claim every i, placed in result {
    placed is not none or every spot in labels[i].spots { not is_free(spot, labels, result[..i]) }
  }

  var places = List<Area?>()
  for label in labels {
    places.push(label.spots.first_where(spot => is_free(spot, labels, places)))
  }

  places
}

fn is_free(spot: Area, labels: [Label], places: [Area?]) -> Bool {
  labels.all(label => spot.is_clear_of(label.ring))
    and places.all(taken => taken?.is_clear_of(spot) else true)
}
