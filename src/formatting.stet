// Finds the formatting that changes what an HTML reply says, and that plain text can't show.
import html
import unicode
import html/appearance
import ./html_text
import ./open_elements { OpenElements }

data Look { is_struck: Bool = false, is_shifted: Bool = false }

// Whether any text is struck out, or is raised or lowered and isn't like the end of "4th".
pub fn changes_meaning(source: Str) -> Bool {
  var open = OpenElements.new(Look {})
  var sheet = appearance.StyleSheet.new()
  var shifted = ""  // the text so far of the outermost <sup> or <sub>
  for token in html.tokenizer(source) {
    match token {
      :text(css) if open.innermost().name == "style" => sheet.add(css)
      :text(text) => {
        inner = open.innermost()
        if html_text.hides_text(inner.name) { continue }
        if inner.look.is_struck and not unicode.trim(text).is_empty() { return true }
        if inner.look.is_shifted { shifted.add(text) }
      }
      :start(tag) => open.enter(tag.name, outer => outer.inside(tag, sheet))
      :end(name) => {
        _ = open.leave(name)
        if open.innermost().look.is_shifted { continue }
        if needs_shift(shifted) { return true }
        shifted.clear()
      }
      :comment(_) => {}
    }
  }

  needs_shift(shifted)
}

fn Look.inside(self, tag: html.Tag, sheet: appearance.StyleSheet) -> Look {
  from_sheet = sheet.style_for(tag.name, tag.get("class") else "")
  style = appearance.read_style(tag.get("style") else "", hidden: none, from_sheet: from_sheet)
  Look {
    is_struck: @is_struck or style.is_struck or tag.name is "s" | "strike" | "del",
    is_shifted: @is_shifted or tag.name is "sup" | "sub",
  }
}

fn needs_shift(text: Str) -> Bool { unicode.trim(text) is not "" | "st" | "nd" | "rd" | "th" }
