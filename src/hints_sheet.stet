// The last page of a puzzle booklet. Each kind of hint has a column, so that one can be covered.
import markup
import ./booklet { Entry }
import ./hints
import ./page

const table_top = 256
const row_height = 34

pub fn content(entries: [Entry]) -> page.Content uses nothing {
  var rows = List<Html>()
  for at, entry in entries {
    top = table_top + at * row_height
    rows.push("""
      <line class="divider" x1="36" y1="{top}" x2="764" y2="{top}"/>
      <text class="strong" x="36" y="{top + 23}">{at + 1}</text>
      <text x="126" y="{top + 23}">{hints.first(entry.puzzle)}</text>
      <text x="366" y="{top + 23}">{hints.second(entry.puzzle)}</text>

      """)
  }

  bottom = table_top + entries.size * row_height
  body: Html = """
    <text x="36" y="176">Hint 1 gives the starting minutes that the minute digits allow. One of them is right.</text>
    <text x="36" y="195">Hint 2 counts the first look as 1. Cover it up until you need it.</text>
    <text class="strong" x="36" y="{table_top - 12}">Puzzle</text>
    <text class="strong" x="126" y="{table_top - 12}">Hint 1</text>
    <text class="strong" x="366" y="{table_top - 12}">Hint 2</text>
    {rows}<line class="rule" x1="340" y1="{table_top - 32}" x2="340" y2="{bottom}"/>
    """
  page.Content { height: bottom, body }
}
