// Text in SVG, which neither wraps nor reports its size, so this estimates widths for Arial.
import markup
import unicode
import unicode/wrapping

pub type Anchor = start | middle | end

pub data Style { size: Int, color: Str = "#27323a", is_bold: Bool = false, anchor: Anchor = :start }

// Text may be squeezed to this share of its width, and is cut short after that.
const tightest = 0.75

// In ems.
fn char_width(char: Char) -> F64 {
  match char {
    'i' | 'j' | 'l' | 'f' | 't' | 'I' | ' ' | '.' | ',' | ':' | '\'' => 0.28
    'r' | '(' | ')' | '-' => 0.34
    'm' | 'w' | 'M' | 'W' | '@' | '%' | '…' => 0.92
    'A'..='Z' | '&' => 0.72
    ' '..='~' => 0.56
    else => match unicode.char_width(char) {
      0 => 0.0
      1 => 0.66
      else => 1.1
    }
  }
}

pub fn Style.width_of(self, text: Str) -> F64 {
  var ems = 0.0
  for char in text.chars { ems += char_width(char) }
  ems * F64(@size) * if @is_bold { 1.08 } else { 1.0 }
}

pub fn Style.wrap(self, text: Str, width: Int) -> List<Text> {
  wrapping.at_spaces(text, F64(width), word => @width_of(word))
}

pub fn Style.shorten(self, text: Str, width: F64) -> Text {
  if @width_of(text) <= width { return text }
  var kept = "", used = @width_of("…")
  for grapheme in unicode.graphemes(text) {
    used += @width_of(grapheme)
    if used > width { break }
    kept += grapheme
  }

  kept + "…"
}

// Draws one line that's no wider than `width`, with its baseline at y.
pub fn Style.line(self, text: Str, x: Int, y: Int, width: Int) -> Html {
  shown = @shorten(text, F64(width) / tightest)
  weight = if @is_bold { 700 } else { 400 }
  if @width_of(shown) <= F64(width) {
    return "<text x='{x}' y='{y}' font-size='{@size}' font-weight='{weight}' fill='{@color}' text-anchor='{@anchor.name}'>{shown}</text>"
  }

  "<text x='{x}' y='{y}' font-size='{@size}' font-weight='{weight}' fill='{@color}' text-anchor='{@anchor.name}' textLength='{width}' lengthAdjust='spacingAndGlyphs'>{shown}</text>"
}

test "a long line is squeezed, and a very long one is cut short" {
  style = Style { size: 10 }
  expect style.line("a < b", 0, 0, 50).text().ends_with("'start'>a &lt; b</text>")
  expect style.line("aaaaaaaaaa", 0, 0, 50).text().ends_with("Glyphs'>aaaaaaaaaa</text>")
  expect style.line("a".repeat(99), 0, 0, 50).text().ends_with("Glyphs'>aaaaaaaaaa…</text>")
  expect style.wrap("aaaa aaaa aaaa", 50) == ["aaaa aaaa", "aaaa"]
}
