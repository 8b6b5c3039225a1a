// The reader's model knows a bar by its class. These tests check the rest of the way, that the
// stylesheet paints each class as what it means. test/browser.py checks the pixels.
import ./reader { between }

// From 1, for colors that are equally bright, to 21, for black and white. These are WCAG's limits
// for text and for drawings, and a limit under which a shape fades into its background.
const readable = 4.5
const distinct = 3.0
const faint = 1.5

// What the stylesheet sets for a class, such as "fill" to "#ffb84d".
fn paint(class: Str) -> Map<Text, Text> {
  rules = style.text()
  if rules.count(".{class} ") != 1 { panic("a class should have just one rule") }
  Map.of(between(rules, "\n.{class} \{", "}").split(';').list(), setting => {
    (name, value) = setting.cut(':')
    (name.trim(), (value else panic("a setting has no value")).trim())
  })
}

fn fill(class: Str) -> Text { paint(class)["fill"] }

// WCAG's relative luminance, of a color such as "#ffb84d".
fn brightness(color: Str) -> F64 {
  [red, green, blue] = [1, 3, 5].map(at => {
    level = F64(color[at..at + 2].parse_digits(16) else panic("that isn't a color")) / 255.0
    if level <= 0.04045 { level / 12.92 } else { ((level + 0.055) / 1.055).pow(2.4) }
  }) else panic("a color has three parts")

  0.2126 * red + 0.7152 * green + 0.0722 * blue
}

fn contrast(first: Str, second: Str) -> F64 {
  ratio = (brightness(first) + 0.05) / (brightness(second) + 0.05)
  if ratio < 1.0 { 1.0 / ratio } else { ratio }
}

test "a glowing bar shines out of the glass, and a dark one fades into it" {
  expect brightness(fill("glowing")) > brightness(fill("glass"))
  expect contrast(fill("glowing"), fill("glass")) >= readable
  expect contrast(fill("glowing"), fill("dark")) >= readable
  expect contrast(fill("dark"), fill("glass")) < faint
}

test "the key's dead, working and unlit bars can be told apart, even if it's printed in gray" {
  expect contrast(fill("inked"), fill("paper")) >= readable
  expect contrast(fill("dead"), fill("paper")) >= distinct
  expect contrast(fill("dead"), fill("inked")) >= distinct
  expect contrast(fill("unlit"), fill("paper")) < faint
}

test "a bar that's left open is an empty outline" {
  class = each("blank", "unknown")
  expect contrast(fill(class), fill("paper")) < faint
  expect contrast(paint(class)["stroke"], fill("paper")) > faint
}

test "nothing but its fill decides how a filled bar looks" {
  expect paint(each("glowing", "dark", "inked", "unlit", "dead")).keys() == ["fill"]
}

test "the answer and the reasoning can be read" {
  expect contrast(fill(each("answer", "right", "wrong", "small")), fill("paper")) >= readable
}

expect contrast("#ffffff", "#000000").to_fixed(2) == "21.00"
expect contrast("#767676", "#ffffff").to_fixed(2) == "4.54"
