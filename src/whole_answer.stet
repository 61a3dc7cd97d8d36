// Gathers all of an answer, which may go on for several paragraphs.
import unicode
import ./own_words
import ./reply_lines { Line, Unquoted }
import ./written

// The answer begins at the first of these lines, and ends before the next label or quoted line.
pub fn gather(lines: [Line]) -> Text {
  var typed = ""
  for at, line in lines {
    match line {
      :blank => typed.add("\n")
      :unquoted(own) if at == 0 or own.label is none => typed.add("{as_typed(own)}\n")
      :unquoted(_) | :quoted_query(_) | :foreign_query(_) | :other_quote => break
    }
  }

  tidy(typed)
}

// Returns what follows any label, with the line breaks that were taken out put back.
fn as_typed(own: Unquoted) -> Text {
  var from = if own.label is some((_, rest)) { own.text.size - rest.size } else { 0 }
  var text = ""
  for joint in own.joints {
    if joint < from { continue }
    text.add("{own.text[from..joint]}\n")
    from = joint + 1
  }

  text + own.text[from..]
}

fn tidy(typed: Str) -> Text {
  var kept = List<Str>()
  for untrimmed in unicode.split_where(typed, c => c is '\n' | '\r') {
    line = written.trim(untrimmed)
    if not line.is_empty() or (kept.last() is some(above) and not above.is_empty()) {
      kept.push(line)
    }
  }

  // The first line stays even if it's all underscores.
  kept.first_items(max(own_words.above_underscores(kept).size, 1)).join("\n")
}
