// Takes out the line breaks that a mail program put into a reply, since the start of a line means
// something only if the author chose it.
import unicode
import ./chapter_names { Names }
import ./reply_lines
import ./written { Written }

// In format=flowed (RFC 3676), a line that ends with a space goes on in the next, if that's quoted
// as deeply.
pub fn remove_marked(text: Str, deletes_space: Bool) -> Text {
  var joined = ""
  var flowing_depth: Int? = none
  for line in text.lines() {
    (marks, rest) = unicode.split_prefix_where(line, c => c == '>')
    content = rest.trim_prefix(" ")
    stands_alone = content.is_blank() or content == "-- "
    if stands_alone or flowing_depth != marks.size { joined.add("\n{marks} ") }
    flows = content.ends_with(" ") and not stands_alone
    joined.add(if flows and deletes_space { content.trim_suffix(" ") } else { content })
    flowing_depth = if flows { marks.size } else { none }
  }

  joined
}

// Other wrapping can only be guessed at. So this removes a break only where it would cut another
// chapter's name in two, or make a label of a number in the middle of a sentence.
pub fn remove_misleading(lines: [Written], names: Names) -> List<Written> {
  var joined = List<Written>(), above: Str = ""
  var is_in_list = false  // The paragraph has a label like "Q1.", so the next is likely one too.
  for line in lines {
    is_own = line.is_unquoted()
    is_loose = reply_lines.has_label_without_colon(line.text)
    is_wrapped_number = is_loose
      and not is_in_list
      and is_wrap(above, line.text)
      and names.first_in(above) is none  // Joining could hide a heading.
    goes_on =
      is_own and not above.is_empty() and (is_wrapped_number or cuts_name(names, above, line.text))
    if goes_on { joined[joined.size - 1].join(line) } else { joined.push(line) }
    is_in_list = is_own and (is_in_list or (is_loose and not goes_on))
    above = if is_own { line.text } else { "" }
  }

  joined
}

fn cuts_name(names: Names, above: Str, below: Str) -> Bool {
  whole = names.first_in("{above} {below}") else return false
  (names.first_in(above) else names.first_in(below))?.heading != whole.heading
}

// Mail programs wrap at some width between these.
const narrowest_wrap = 70
const widest_wrap = 80

// Whether `above` stops in the middle of a sentence, with no room for the next word.
fn is_wrap(above: Str, below: Str) -> Bool {
  (_, ending) =
    unicode.split_suffix_where(above, c => unicode.is_letter(c) or c.is_digit() or c == ',')
  width = above.char_count()
  not ending.is_empty()
    and width <= widest_wrap
    and width + 1 + below.cut(' ').0.char_count() > narrowest_wrap
}
