// A booklet as one HTML file to print. Each page is an SVG with a single page's content, painted in
// black and grey by another stylesheet.
import markup
import ./booklet { Entry, Plan }
import ./caption
import ./hints_sheet
import ./key_sheet
import ./page { Content }
import ./puzzle_sheet

const style: Html = embed "booklet_style.html"
const banner: Html = embed "booklet_banner.html"

// The fill of a dead bar. It's a gradient since Chromium prints a <pattern> as a blurred bitmap,
// and it isn't hidden by `display: none`, which would switch it off.
const stripes: Html = """
  <svg width="0" height="0" style="position: absolute" aria-hidden="true">
  <linearGradient id="stripes" gradientUnits="userSpaceOnUse" x2="3" y2="3" spreadMethod="repeat">
  <stop offset="0" stop-color="#fff"/><stop offset="0.1" stop-color="#000"/>
  <stop offset="0.35" stop-color="#000"/><stop offset="0.45" stop-color="#fff"/>
  </linearGradient>
  </svg>

  """

// Every page is the same size, with room above its footer for the longest key.
const footer_top = 1086

pub fn puzzles(plan: Plan, entries: [Entry]) -> Text uses nothing {
  var pages = List<Html>()
  for at, entry in entries {
    heading = caption.in_booklet(:puzzle, at + 1, entry.seed, entry.level)
    pages.push(draw_page(plan, heading, puzzle_sheet.content(entry.puzzle)))
  }

  pages.push(draw_page(plan, "Hints", hints_sheet.content(entries)))
  document("Puzzles", plan, Html.join(pages))
}

pub fn keys(plan: Plan, entries: [Entry]) -> Text uses nothing {
  var pages: List<Html> = [stripes]
  for at, entry in entries {
    heading = caption.in_booklet(:key, at + 1, entry.seed, entry.level)
    pages.push(draw_page(plan, heading, key_sheet.content(entry.puzzle)))
  }

  document("Keys", plan, Html.join(pages))
}

fn name(plan: Plan) -> Text {
  level = if plan.level is some(asked) { " · {asked.name}" } else { "" }
  "Booklet of {plan.count} · seed {plan.seed}{level}"
}

fn options_for_keys(plan: Plan) -> Text {
  level = if plan.level is some(asked) { " --level {asked.name}" } else { "" }
  "--booklet {plan.count} --seed {plan.seed}{level} --key --out keys.html"
}

fn draw_page(plan: Plan, heading: Str, content: Content) -> Html {
  require content.height <= footer_top

  """
    <section><svg viewBox="0 0 800 {footer_top + 54}">
    {banner}<text class="title" x="36" y="70">The Failing Motel Clock</text>
    <text x="36" y="98">{heading}</text>
    {content.body}
    <line class="rule" x1="36" y1="{footer_top}" x2="764" y2="{footer_top}"/>
    <text class="footer" x="36" y="{footer_top + 22}">{name(plan)}</text>
    <text class="footer" x="36" y="{footer_top + 42}">Its keys: {options_for_keys(plan)}</text>
    </svg></section>

    """
}

fn document(kind: Str, plan: Plan, pages: Html) -> Text {
  file: Html = """
    <!doctype html>
    <html lang="en">
    <head>
    <meta charset="utf-8">
    <title>The Failing Motel Clock: {kind} · {name(plan)}</title>
    {style}</head>
    <body>
    {pages}</body>
    </html>

    """
  file.into_text()
}
