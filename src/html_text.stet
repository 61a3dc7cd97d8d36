// Turns an HTML reply into the plain text that its mail program might have sent. Some, such as a
// phone's, send only HTML.
import html
import unicode
import html/appearance
import ./open_elements { OpenElements }

// Each line inside a <blockquote> begins with ">".
pub fn to_plain(source: Str) -> Text {
  var page = Page {}, is_hidden = false
  for token in html.tokenizer(source) {
    match token {
      :text(text) => if not is_hidden { page.add(text) }
      :start(tag) => {
        is_hidden = hides_text(tag.name)
        if tag.name == "br" { page.end_line() } else { page.enter(tag) }
        if tag.name == "blockquote" { page.quote_depth += 1 }
      }
      :end(name) => {
        is_hidden = false
        page.leave(name)
        if name == "blockquote" and page.quote_depth > 0 { page.quote_depth -= 1 }
      }
      :comment(_) => {}
    }
  }

  page.end_line()
  page.text
}

data Page {
  text: Text = "",
  line: Text = "",
  quote_depth: Int = 0,
  open: OpenElements<Look> = OpenElements.new(Look {}),
}

data Look { edge: Edge = :inline, keeps_line_breaks: Bool = false }

fn Page.add(edit self, text: Str) {
  if not @open.innermost().look.keeps_line_breaks { return @line.add(text) }
  for at, part in text.split('\n').list() {
    if at > 0 { @end_line() }
    @line.add(part)
  }
}

fn Page.end_line(edit self) {
  if @quote_depth > 0 { @text.add("> ") }
  @text.add("{unicode.words(@line).join(" ")}\n")
  @line.clear()
}

fn Page.enter(edit self, tag: html.Tag) {
  style = appearance.read_style(tag.get("style") else "", hidden: none)
  usual = edge_of(tag.name)
  edge: Edge = if style.is_block and usual is not :paragraph { :line } else { usual }
  @cross(edge)
  @open.enter(tag.name, outer => Look {
    edge,
    keeps_line_breaks: style.keeps_line_breaks else (tag.name == "pre" or outer.keeps_line_breaks),
  })
}

fn Page.leave(edit self, name: Str) {
  edge = @open.leave(name)?.edge else edge_of(name)
  @cross(edge)
}

// Breaks the text, as the start or the end of an element does on screen.
fn Page.cross(edit self, edge: Edge) {
  if edge is :cell { @line.add(" ") }
  if edge is :line | :paragraph and not @line.is_blank() { @end_line() }
  if edge is :paragraph { @end_line() }
}

type Edge = inline | cell | line | paragraph

table edge_of(element: Str) -> Edge {
  "p" or "blockquote" or "hr" or "table"       => :paragraph
  "h1" or "h2" or "h3" or "h4" or "h5" or "h6" => :paragraph
  "div" or "pre" or "tr" or "caption" or "center" or "address" => :line
  "ul" or "ol" or "li" or "dl" or "dt" or "dd" => :line
  "section" or "article" or "aside" or "header" or "footer" or "main" or "figure" => :line
  "td" or "th"                                 => :cell
  else                                         => :inline
}

pub fn hides_text(element: Str) -> Bool { element is "style" | "script" | "title" }
