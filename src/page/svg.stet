// A page that's as wide as A4, and is written from the top down.
import markup { Html }

pub const width = 794
pub const left = 57
pub const right = width - left

pub const black = "#1e1c1a"
pub const gray = "#6b665e"
pub const green = "#1d5c3c"
pub const pale = "#eef2e8"
pub const white = "#ffffff"

pub data Style { size: Int, color: Str = black, anchor: Anchor = :start, is_bold: Bool = false }

pub type Anchor = start | middle | end

// `y` is how far down the page has been filled.
pub type Sheet { shapes: List<Html> = [], pub y: Int = 0 }

pub fn Sheet.new() -> Sheet { Sheet {} }

pub fn Sheet.add(edit self, take shape: Html) { @shapes.push(shape) }

pub fn Sheet.write(edit self, x: Int, baseline: Int, words: Str, style: Style) {
  weight = if style.is_bold { "bold" } else { "normal" }
  @add("""
    <text x="{x}" y="{baseline}" font-size="{style.size}" font-weight="{weight}" fill="{style.color}" text-anchor="{style.anchor.name}">{words}</text>

    """)
}

// The baseline for words halfway down a row that starts at `y`. A capital is 3/4 as tall as its
// font's size.
pub fn Sheet.baseline(self, height: Int, font_size: Int) -> Int {
  @y + height / 2 + font_size * 3 / 8
}

pub fn Sheet.box(
  edit self,
  x: Int,
  y: Int,
  across: Int,
  down: Int,
  fill: Str,
  border: Str = "none",
) {
  @add("""
    <rect x="{x}" y="{y}" width="{across}" height="{down}" fill="{fill}" stroke="{border}"/>

    """)
}

pub fn Sheet.document(self, title: Str) -> Text {
  page: Html = """
    <svg xmlns="http://www.w3.org/2000/svg" width="{width}" height="{@y}" viewBox="0 0 {width} {@y}" font-family="Helvetica, Arial, 'Liberation Sans', sans-serif">
    <title>{title}</title>
    <rect width="{width}" height="{@y}" fill="{white}"/>
    {@shapes}</svg>

    """
  page.xml()
}
