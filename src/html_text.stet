// Turns an HTML reply into the plain text that its mail program might have sent. Some, such as a
// phone's, send only HTML.
import html
import unicode

// Each line inside a <blockquote> begins with ">".
pub fn to_plain(source: Str) -> Text {
  var page = Page {}, is_hidden = false
  for token in html.tokenizer(source) {
    match token {
      :text(text) => if not is_hidden { page.line.add(text) }
      :start(tag) => {
        is_hidden = hides_text(tag.name)
        if tag.name == "br" { page.end_line() } else { page.cross_edge(tag.name) }
        if tag.name == "blockquote" { page.quote_depth += 1 }
      }
      :end(name) => {
        is_hidden = false
        page.cross_edge(name)
        if name == "blockquote" and page.quote_depth > 0 { page.quote_depth -= 1 }
      }
      :comment(_) => {}
    }
  }

  page.end_line()
  page.text
}

data Page { text: Text = "", line: Text = "", quote_depth: Int = 0 }

fn Page.end_line(edit self) {
  if @quote_depth > 0 { @text.add("> ") }
  @text.add("{unicode.words(@line).join(" ")}\n")
  @line.clear()
}

// Breaks the text, as the start or the end of this element does on screen.
fn Page.cross_edge(edit self, element: Str) {
  edge = edge_of(element)
  if edge is not :inline and not @line.is_blank() { @end_line() }
  if edge is :paragraph { @end_line() }
}

type Edge = inline | line | paragraph

table edge_of(element: Str) -> Edge {
  "p" or "blockquote" or "hr" or "table" => :paragraph
  "div" or "li" or "tr" or "pre"         => :line
  else                                   => :inline
}

fn hides_text(element: Str) -> Bool { element is "style" | "script" | "title" }
