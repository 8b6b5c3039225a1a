// What the pages have in common. A puzzle, a key and a booklet's hints are each drawn as a Content.
// `document` frames one as a single SVG file, and booklet_pages.stet frames them for a booklet.
// Puzzles and keys also share the timeline of glimpses.
//
// A page is 800 wide, with margins of 36. SVG doesn't wrap text, and a reader may only have a wide
// font, so keep lines to about 90 letters.
import markup
import ./display
import ./puzzle { Puzzle }

const style: Html = embed "style.html"
const banner: Html = embed "banner.html"

const row_height = 132

// What a page says below its banner. The body is drawn from 160 down to `height`.
pub data Content { height: Int, body: Html }

// Makes a single page, as an SVG document.
pub fn document(caption: Str, content: Content) -> Text {
  Content { height, body } = content
  page: Html = """
    <svg xmlns="http://www.w3.org/2000/svg" width="800" height="{height}" viewBox="0 0 800 {height}">
    <title>The Failing Motel Clock: {caption}</title>
    {style}<filter id="glow" x="-20%" y="-40%" width="140%" height="180%">
    <feGaussianBlur stdDeviation="4"/>
    <feMerge><feMergeNode/><feMergeNode in="SourceGraphic"/></feMerge>
    </filter>
    <rect class="paper" width="800" height="{height}"/>
    {banner}<text class="title" x="36" y="70">The Failing Motel Clock</text>
    <text class="caption" x="36" y="98">{caption}</text>
    {body}
    </svg>

    """
  page.xml()
}

pub fn timeline_height(puzzle: Puzzle) -> Int { puzzle.glimpses.size * row_height }

// A row for each glimpse, with the wait before it. `beside` fills the column under `heading`.
pub fn timeline(puzzle: Puzzle, top: Int, heading: Str, beside: fn(Size) -> Html) -> Html {
  var rows = List<Html>()
  for at, glimpse in puzzle.glimpses {
    (when, after) = if at == 0 {
      ("First", "look")
    } else {
      (puzzle.wait_before(at).with_noun("minute", "minutes"), "later")
    }

    rows.push("""
      <g class="row" transform="translate(0 {top + at * row_height})">
      <circle class="stop" cx="43" cy="50" r="7"/>
      <text class="strong" x="60" y="56">{when}</text>
      <text x="60" y="76">{after}</text>
      {display.draw_sign(186, glimpse.glowing)}
      {beside(at)}
      </g>

      """)
  }

  last_stop = top + 50 + (puzzle.glimpses.size - 1) * row_height
  """
    <text class="small" x="331" y="{top - 10}" text-anchor="middle">WHAT THE GUEST SEES</text>
    <text class="small" x="639" y="{top - 10}" text-anchor="middle">{heading}</text>
    <line class="rule" x1="43" y1="{top + 50}" x2="43" y2="{last_stop}"/>
    {rows}
    """
}
