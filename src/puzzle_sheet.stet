// The page that the reader solves.
import markup
import ./clock
import ./display
import ./page
import ./puzzle { Puzzle }

const timeline_top = 336

const story: Html = """
  <text x="36" y="176">A restless guest keeps looking out at the motel’s clock, which runs from 00:00 to 23:59.</text>
  <text x="36" y="195">It keeps perfect time, but some bars have burned out. The same bars are dead in every</text>
  <text x="36" y="214">picture, and a dead bar looks just like an unlit one. Each wait counts from the picture before.</text>
  <text x="36" y="233">Only one starting time fits: mind when the hour rolls over!</text>
  """

pub fn draw(puzzle: Puzzle, caption: Str) -> Text uses nothing {
  page.document(caption, content(puzzle))
}

pub fn content(puzzle: Puzzle) -> page.Content uses nothing {
  timeline = page.timeline(puzzle, timeline_top, "PENCIL IN THE TRUE TIME", _ => blank_face(18))
  bottom = timeline_top + page.timeline_height(puzzle)
  body: Html = """
    {story}
    {digit_chart()}
    {timeline}
    <g transform="translate(0 {bottom})">{questions()}</g>
    """
  page.Content { height: bottom + 170, body }
}

fn blank_face(y: Int) -> Html { display.draw_face(520, y, :blank, _ => :blank) }

// Clocks differ over their 6, 7 and 9, so the reader has to be shown this one's.
fn digit_chart() -> Html {
  digits = List.filled_by(10, digit => chart_entry(digit))
  """
    <text x="36" y="276">Its digits, when all is well:</text>
    {digits}
    """
}

fn chart_entry(digit: clock.Digit) -> Html {
  drawing = display.draw_digit(clock.shape(digit))
  "<g transform='translate({250 + digit * 53} 247) scale(0.6)'>{drawing}</g>\n"
}

fn questions() -> Html {
  """
    <line class="rule" x1="36" y1="8" x2="764" y2="8"/>
    <text class="strong" x="36" y="42">What time was it at the first look?</text>
    <rect class="blank" x="36" y="60" width="110" height="80" rx="8"/>
    <circle class="inked" cx="161" cy="86" r="4"/>
    <circle class="inked" cx="161" cy="114" r="4"/>
    <rect class="blank" x="176" y="60" width="110" height="80" rx="8"/>
    <text class="strong" x="516" y="42">Which bars must be dead?</text>
    {blank_face(60)}
    """
}
