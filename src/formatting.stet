// Finds the formatting that changes what an HTML reply says, and that plain text can't show.
import html
import unicode
import html/appearance
import ./html_text

data Element { name: Text, is_struck: Bool = false, is_shifted: Bool = false }

// Whether any text is struck out, or is raised or lowered and isn't like the end of "4th".
pub fn changes_meaning(source: Str) -> Bool {
  var open: List<Element> = [Element { name: "" }]  // The page comes first, and never ends.
  var sheet = appearance.StyleSheet.new()
  var shifted = ""  // the text so far of the outermost <sup> or <sub>
  for token in html.tokenizer(source) {
    inner = open[open.size - 1]
    match token {
      :text(css) if inner.name == "style" => sheet.add(css)
      :text(text) => {
        if html_text.hides_text(inner.name) { continue }
        if inner.is_struck and not unicode.trim(text).is_empty() { return true }
        if inner.is_shifted { shifted.add(text) }
      }
      :start(tag) => if not html.is_void(tag.name) { open.push(inner.child(tag, sheet)) }
      :end(name) => {
        open.truncate(open.find_last_where(element => element.name == name) else open.size)
        if open[open.size - 1].is_shifted { continue }
        if needs_shift(shifted) { return true }
        shifted.clear()
      }
      :comment(_) => {}
    }
  }

  needs_shift(shifted)
}

fn Element.child(self, tag: html.Tag, sheet: appearance.StyleSheet) -> Element {
  from_sheet = sheet.style_for(tag.name, tag.get("class") else "")
  style = appearance.read_style(tag.get("style") else "", hidden: none, from_sheet: from_sheet)
  Element {
    name: tag.name,
    is_struck: @is_struck or style.is_struck or tag.name is "s" | "strike" | "del",
    is_shifted: @is_shifted or tag.name is "sup" | "sub",
  }
}

fn needs_shift(text: Str) -> Bool { unicode.trim(text) is not "" | "st" | "nd" | "rd" | "th" }
