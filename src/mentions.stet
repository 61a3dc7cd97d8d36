// Finds the queries that a reply may be about. This closes nothing, so it looks at the whole reply,
// even below where the search for answers stops.
import unicode
import ./chapter_names
import ./query { Number }
import ./quotation
import ./reply_lines
import ./written { Written }

// The lines' copies of queries have been marked.
pub fn find(lines: [Written]) -> Set<Int> {
  var mentioned = Set<Int>()
  var quoted: Number? = none  // the query whose quoted paragraph has the latest text
  var is_after_blank = false
  for line in lines {
    if line.place is :inside { continue }
    if line.is_unquoted() {
      if quoted is some(number) { mentioned.add(number) }
      quoted = none
      mentioned.extend(labels_outside_copy(line))
    } else if not line.content().is_empty() {
      number = query_begun_by(line)
      if number is not none or is_after_blank { quoted = number }
    }

    is_after_blank = line.content().is_empty()
  }

  mentioned
}

fn query_begun_by(line: Written) -> Number? {
  if line.place is :start(copied) { return copied.number }
  quotation.marker_number(line.content())
}

// Finds each "Q2" or "AQ2" that's a whole word.
fn labels_outside_copy(line: Written) -> List<Int> {
  end = if line.place is :start(copied) { copied.column } else { line.text.size }
  words = unicode.split_where(line.text[..end], c => not chapter_names.is_in_word(c))
  words.filter_map(word => reply_lines.label_number(word))
}
