// Decides where the author's own words end. That's at a signature's "--", or at an earlier message
// that's been copied without ">" marks, as Outlook does.
import unicode
import ./quotation
import ./reply_lines { Unquoted }

// What a line with no ">" is.
pub type Role =
  | own
  | introduction  // It's the mail program's, above a quotation. The author may go on below that.
  | last_own      // It's hers, and nothing below it is.
  | past_end

// `lines` has the reply's lines, trimmed, and `line` is the one at `at`.
pub fn role_of(line: Unquoted, lines: [Str], at: Int) -> Role {
  if line.text == "--" or quotation.marker_number(line.text) is not none { return :past_end }
  if is_divider(line.text) and line.mention is none { return :past_end }

  // An introduction may share its line with the author's last words.
  match introduced_by(lines, at) {
    :quotation if line.label is none and line.mention is none => :introduction
    :quotation | :nothing => :own
    :unmarked_copy => if line.label is none { :past_end } else { :last_own }
  }
}

// Recognizes "-----Original Message-----", and the author's own "----- Chapter 2 -----".
pub fn is_divider(line: Str) -> Bool {
  line.starts_with("-----") and line.chars.any(c => unicode.is_letter(c))
}

// Outlook draws a line of underscores above the earlier message. This drops the lines or words at
// the end that have nothing else.
pub fn above_underscores(pieces: [Str]) -> [Str] {
  last = pieces.find_last_where(piece => piece.bytes.any(byte => byte != '_')) else return []
  pieces[..last + 1]
}

type Introduces =
  | nothing
  | quotation      // The message follows with ">" marks.
  | unmarked_copy  // It follows with none, so there's no telling where it ends.

// Recognizes the lines with which a mail program introduces the message that's being replied to.
// Their words depend on the language, so this goes by the sender's address and the time of day.
fn introduced_by(lines: [Str], at: Int) -> Introduces {
  line = lines[at]
  below = lines.get(at + 1) else ""
  if is_from_field(line, lines[at + 1..]) or is_header(line, below) { return :unmarked_copy }
  size = if is_attribution(line) {
    1
  } else if below.ends_with(":")
      and not is_attribution(below)
      and is_attribution("{line} {below}") {
    2
  } else {
    return :nothing
  }

  next = lines[at + size..].first_where(later => not later.is_empty()) else ""
  if next.starts_with(">") { :quotation } else { :unmarked_copy }
}

// Recognizes "On 1 Mar 2027 at 10:00, Ed <ed@press.example> wrote:".
fn is_attribution(line: Str) -> Bool {
  if line.starts_with("On ") and line.ends_with(" wrote:") {
    return has_address(line) or has_time(line, ':')
  }

  line.ends_with(":") and has_address(line) and has_any_time(line)
}

const from_in_other_words: List<Text> = ["von", "de", "da", "van", "fra", "från", "od"]

// Recognizes "From: Ed" above "Sent: Monday", but not the author's "From: 1987" above "To: 1978".
fn is_from_field(line: Str, later: [Str]) -> Bool {
  name = field_name(line) else return false
  if name != "from" { return from_in_other_words.has(name) }
  next = later.first_where(below => not below.is_empty()) else ""
  line.has('@') or field_name(next) is some("sent" | "date")
}

// Returns what comes before the line's colon, in lower case and without stars for bold.
fn field_name(line: Str) -> Text? {
  (name, some(_)) = line.cut(':') else return none
  unicode.lower(unicode.trim_where(name, c => c == '*' or c.is_space()))
}

// Recognizes "От: Ed <ed@press.example>", above "Отправлено: 1 марта 2027 г. 10:00".
fn is_header(line: Str, below: Str) -> Bool {
  line.ends_with(">")
    and has_address(line)
    and is_field(line)
    and is_field(below)
    and has_any_time(below)
}

fn is_field(line: Str) -> Bool {
  (name, rest) = unicode.split_prefix_where(line, c => unicode.is_letter(c) or c is '*' | ' ')
  not name.is_empty() and (rest.starts_with(":") or rest.starts_with("："))
}

fn has_address(line: Str) -> Bool {
  line.cut('<').1 is some(rest) and rest.cut('>') is (inside, some(_)) and inside.has('@')
}

fn has_any_time(line: Str) -> Bool { has_time(line, ':') or has_time(line, '.') }

fn has_time(line: Str, separator: u8) -> Bool {
  for at in 1..line.size - 2 {
    if line[at] == separator and [at - 1, at + 1, at + 2].all(near => line[near].is_digit()) {
      return true
    }
  }

  false
}
