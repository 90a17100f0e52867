// A drawing of which parts go into which, and how many of each.
import icons { Icon }
import ./part { Link, Part }

const width = 280
const height_per_depth = 96
const box_width = 84
const box_height = 52
const margin = 4

data Point { x: Int, y: Int }

// Returns each part's depth, which is one more than that of its lowest parent.
fn depths_of(parts: [Part]) -> List<Int> {
  var depths = List<Int>()
  for part in parts {
    depth = part.goes_into.map(link => depths[link.parent] + 1).max() else 0
    depths.push(depth)
  }

  depths
}

// Returns the center of each part's box. The parts between the top and the bottom keep to the
// sides, which leaves the middle free for a line that skips their depth.
fn centers_of(parts: [Part]) -> List<Point> {
  depths = depths_of(parts)
  List.filled_by(parts.size, at => {
    depth = depths[at]
    is_first = not depths[..at].has(depth)
    is_alone = depths.count(other => other == depth) == 1
    side = margin + box_width / 2
    x = if is_alone and depth != 1 { width / 2 } else if is_first { side } else { width - side }
    Point { x, y: margin + box_height / 2 + depth * height_per_depth }
  })
}

pub view Diagram(parts: [Part], current: Size?) {
  live centers = centers_of(parts)
  live height = (@centers.map(center => center.y).max() else 0) + box_height / 2 + margin

  // A product with nothing on the right is moved over, to stay in the middle.
  live left = ((@centers.map(center => center.x).max() else 0) + box_width / 2 + margin - width) / 2

  <svg
    class="diagram"
    viewBox="{@left} 0 {width} {@height}"
    role="img"
    aria-label={describe(parts)}
  >
    for at, part in parts key at {
      for link in part.goes_into key link.parent {
        <Line link={link} from={@centers[link.parent]} to={@centers[at]} is_lit={current == at}/>
      }
    }
    for at, part in parts key at {
      <g
        class="part"
        class.lit={current == at}
        transform="translate({@centers[at].x} {@centers[at].y})"
      >
        <rect x={-box_width / 2} y={-box_height / 2} width={box_width} height={box_height} rx="10"/>
        <Icon name={part.kind.icon} x="-11" y="-20" width="22" height="22"/>
        <text y="18">{part.kind.label}</text>
      </g>
    }
  </svg>
}

view Line(link: Link, from: Point, to: Point, is_lit: Bool) {
  // A slanting line leaves and enters off center, so that those at one box stay apart.
  lean = (to.x - from.x) / 5
  start = Point { x: from.x + lean, y: from.y + box_height / 2 }
  end = Point { x: to.x - lean, y: to.y - box_height / 2 }
  middle = Point { x: (start.x + end.x) / 2, y: (start.y + end.y) / 2 }

  <g class="link" class.lit={is_lit}>
    <line x1={start.x} y1={start.y} x2={end.x} y2={end.y}/>
    <circle cx={middle.x} cy={middle.y} r="13"/>
    <text x={middle.x} y={middle.y + 4}>"×{link.quantity}"</text>
  </g>
}

// Returns what the drawing shows, for someone who can't see it.
fn describe(parts: [Part]) -> Text {
  sentences = parts.flat_map(part => part.goes_into.map(link => {
    "Each {parts[link.parent].kind.noun()} takes {part.kind.amount(link.quantity)}."
  }))

  sentences.join(" ")
}
