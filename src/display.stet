// Draws the clock's digits as SVG. A digit is 44 wide and 80 high, and a whole face is 238 wide.
import markup
import ./clock { Bar, Bars, Place, Segment }

// How a bar is painted. Each is a class in style.html and in booklet_style.html.
pub type Paint = glowing | dark | blank | inked | unlit | dead | unknown

// A bar runs from its first tip to the right, or else downward.
table first_tip(segment: Segment) -> (Int, Int) {
  :top         => (5, 4)
  :middle      => (5, 40)
  :bottom      => (5, 76)
  :upper_left  => (4, 5)
  :upper_right => (40, 5)
  :lower_left  => (4, 41)
  :lower_right => (40, 41)
}

table left_edge(place: Place) -> Int {
  :hour_tens   => 0
  :hour_ones   => 58
  :minute_tens => 136
  :minute_ones => 194
}

// A bar's corners, as distances along it and across it from its first tip.
const outline = [(0, 0), (4, -4), (30, -4), (34, 0), (30, 4), (4, 4)]

pub fn draw_bar(left: Int, segment: Segment, paint: Paint) -> Html {
  (x, y) = first_tip(segment)
  is_level = segment is :top | :middle | :bottom
  corners = outline.map(((along, across)) => {
    if is_level { "{left + x + along},{y + across}" } else { "{left + x + across},{y + along}" }
  })

  "<polygon class='{paint.name}' points='{corners.join(" ")}'/>\n"
}

// One digit, inked where it has these segments.
pub fn draw_digit(segments: Bars) -> Html {
  bars = Segment.all.map(segment => {
    draw_bar(0, segment, if (segments & segment.bit) != 0 { :inked } else { :blank })
  })

  "<g transform='skewX(-5)'>\n{bars}</g>"
}

// All four digits and the colon, with their top left corner at x and y.
pub fn draw_face(x: Int, y: Int, colon: Paint, paint_of: fn(Bar) -> Paint) -> Html {
  var bars = List<Html>()
  for place in Place.all {
    for segment in Segment.all {
      bars.push(draw_bar(left_edge(place), segment, paint_of(Bar { place, segment })))
    }
  }

  """
    <g class="face" transform="translate({x + 3} {y}) skewX(-5)">
    {bars}<circle class="{colon.name}" cx="119" cy="26" r="4"/>
    <circle class="{colon.name}" cx="119" cy="54" r="4"/>
    </g>
    """
}

// The clock on its sign, 290 wide and 116 high. It's only told what glows, so it can't draw a dead
// bar differently from an unlit one.
pub fn draw_sign(x: Int, glowing: Bars) -> Html {
  face = draw_face(x + 26, 18, :glowing, bar => if bar.is_in(glowing) { :glowing } else { :dark })
  """
    <rect class="cabinet" x="{x}" width="290" height="116" rx="16"/>
    <rect class="glass" x="{x + 7}" y="7" width="276" height="102" rx="10"/>
    <g filter="url(#glow)">{face}</g>
    """
}
