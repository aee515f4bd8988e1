// Text in SVG, which neither wraps nor reports its size, so this goes by Arial's widths.
import markup
import unicode
import unicode/wrapping
import ./arial

pub type Anchor = start | middle | end

pub data Style { size: Int, color: Str = "#27323a", is_bold: Bool = false, anchor: Anchor = :start }

// Text may be squeezed to this share of its width, and is cut short after that.
const tightest = 0.75

pub fn Style.width_of(self, text: Str) -> F64 {
  F64(arial.width(text, @is_bold) * @size) / F64(arial.units_per_em)
}

pub fn Style.wrap(self, text: Str, width: Int) -> List<Text> {
  wrapping.at_spaces(text, F64(width), word => @width_of(word))
}

// Like `wrap`, but a word that `line` would cut short runs on over several lines.
pub fn Style.wrap_in_full(self, text: Str, width: Int) -> List<Text> {
  @wrap(text, width).flat_map(line => {
    if @can_hold(line, width) { [line] } else { @divide(line, width) }
  })
}

// Whether `line` would show all of the text.
fn Style.can_hold(self, text: Str, width: Int) -> Bool { @width_of(text) <= F64(width) / tightest }

fn Style.divide(self, word: Str, width: Int) -> List<Text> {
  var lines = List<Text>(), line = "", used = 0.0
  for grapheme in unicode.graphemes(word) {
    // A grapheme may have any number of characters, so even one can be too wide.
    pieces: List<Text> = if @can_hold(grapheme, width) {
      [grapheme]
    } else {
      grapheme.char_list().map(char => "{char}")
    }

    for piece in pieces {
      if used > 0.0 and used + @width_of(piece) > F64(width) {
        lines.push(replace(edit line, ""))
        used = 0.0
      }

      line += piece
      used += @width_of(piece)
    }
  }

  lines + [line]
}

// What `line` shows of the text.
pub fn Style.cut(self, text: Str, width: Int) -> Text {
  if @can_hold(text, width) { return text }
  var kept = "", used = @width_of("…")
  for grapheme in unicode.graphemes(text) {
    used += @width_of(grapheme)
    if used > F64(width) / tightest { break }
    kept += grapheme
  }

  kept + "…"
}

// Draws one line that's no wider than `width`, with its baseline at y.
pub fn Style.line(self, text: Str, x: Int, y: Int, width: Int) -> Html {
  var shown: Text = text, natural = @width_of(text)
  if natural > F64(width) {
    shown = @cut(text, width)
    natural = @width_of(shown)
  }

  weight = if @is_bold { 700 } else { 400 }
  must_be_fitted = natural > F64(width) or arial.has_rare_letter(shown)

  // A browser fits the line to this length, however wide its letters really are. An attribute
  // that's none is left out.
  length: F64? = if must_be_fitted { min(natural, F64(width)).ceil() } else { none }
  adjust: Literal? = if must_be_fitted { "spacingAndGlyphs" } else { none }
  "<text x='{x}' y='{y}' font-size='{@size}' font-weight='{weight}' fill='{@color}' text-anchor='{@anchor.name}' textLength='{length}' lengthAdjust='{adjust}'>{shown}</text>"
}

test "a long line is squeezed, and a very long one is cut short" {
  style = Style { size: 10 }
  expect style.line("a < b", 0, 0, 50).text().ends_with("'start'>a &lt; b</text>")
  expect style.line("aaaaaaaaaa", 0, 0, 50).text().ends_with("Glyphs'>aaaaaaaaaa</text>")
  expect style.line("a".repeat(99), 0, 0, 50).text().ends_with("Glyphs'>aaaaaaaaaa…</text>")
  expect style.wrap("aaaa aaaa aaaa", 50) == ["aaaa aaaa", "aaaa"]
}

test "a line with a rare letter is held to the width that it was given" {
  expect Style { size: 10 }.line("Әлия", 0, 0, 50).text().contains("textLength='24'")
}

test "wrapping in full only divides a word that would be cut short" {
  lines = Style { size: 10 }.wrap_in_full("a aaaaaaaaaaa {"b".repeat(18)} a", 50)
  expect lines == ["a", "aaaaaaaaaaa", "bbbbbbbb", "bbbbbbbb", "bb", "a"]
}
