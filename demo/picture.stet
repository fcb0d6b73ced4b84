// Draws the package's shapes, zones and rests as SVG.
import markup
import thumbs { Rectangle, Screen, Shape, ZoneHint }

pub data Frame {
  caption: Text,
  commands: Text,
  zones: List<ZoneHint>,
  rests: List<Rectangle>,
  shapes: List<Shape>,
}

const columns = 3
const margin = 30.0
const caption_height = 90.0

pub fn film_strip(frames: [Frame], screen: Screen) -> Html {
  cell_width = screen.width + margin
  cell_height = screen.height + caption_height + margin
  var cells = List<Html>()
  for at, frame in frames {
    left = margin + F64(at % columns) * cell_width
    top = margin + F64(at / columns) * cell_height
    cells.push("""
      <g transform="translate({left} {top})">
        <rect width="{screen.width}" height="{screen.height}" fill="#17212b"/>
        {frame.zones.map(zone => hint(zone.area, screen, "#27496d"))}
        {frame.rests.map(rest => hint(rest, screen, "#6b4a5a"))}
        {frame.shapes.map(shape => drawn(shape))}
        <text y="{screen.height + 40.0}" font-weight="bold">{at + 1}. {frame.caption}</text>
        <text y="{screen.height + 78.0}">{frame.commands}</text>
      </g>
      """)
  }

  width = margin + F64(columns) * cell_width
  height = margin + F64(frames.size.ceil_div(columns)) * cell_height
  """
    <svg xmlns="http://www.w3.org/2000/svg" viewBox="0 0 {width} {height}" font-family="sans-serif" font-size="30">
    <rect width="{width}" height="{height}" fill="white"/>
    {cells}
    </svg>
    """
}

// A rest may hang over the screen's edge, so only the part that's on the screen is drawn.
fn hint(area: Rectangle, screen: Screen, color: Str) -> Html {
  left = area.left.clamp(0.0, screen.width)
  top = area.top.clamp(0.0, screen.height)
  width = area.right.clamp(0.0, screen.width) - left
  height = area.bottom.clamp(0.0, screen.height) - top
  """
    <rect x="{left}" y="{top}" width="{width}" height="{height}" fill="{color}"/>
    """
}

fn drawn(shape: Shape) -> Html {
  color = if shape.is_active { "#ffb020" } else { "#c8d6e5" }
  opacity = if shape.part is :stick_base | :pad_base { 0.2 } else { 0.8 }
  match shape.outline {
    :circle(center, radius) => """
      <circle cx="{center.x}" cy="{center.y}" r="{radius}" fill="{color}" opacity="{opacity}"/>
      """
    :triangle(a, b, c) => """
      <polygon points="{a.x},{a.y} {b.x},{b.y} {c.x},{c.y}" fill="{color}" opacity="{opacity}"/>
      """
  }
}
