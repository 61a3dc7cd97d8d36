// Builds replies to Chapter 1 out of parts whose meaning is known, so that a test can tell what the
// author meant without reading the text. The book's other chapters are 2 and Preface.
import ./outline { Outline }
import ./query { Number }

// A book that begins with Chapter 1.
pub fn book(others: [Text] = ["Chapter 2", "Preface"]) -> Outline {
  Outline { headings: ["Chapter 1"] + others }
}

// The ways to name another chapter, and words that only look like one. Those have no heading.
pub table Name | text: Str           | heading: Str {
  full         | "Chapter 2"         | "Chapter 2"
  short        | "CHAP 2"            | "Chapter 2"
  dotted       | "Ch.\u{a0} 2"       | "Chapter 2"
  joined       | "ch2"               | "Chapter 2"
  titled       | "preface"           | "Preface"
  both         | "PREFACE and ch. 2" | "Preface"
  own          | "Chapter 1"         | ""
  longer       | "chapter 20"        | ""
  inside_word  | "March 2"           | ""
  plural       | "prefaces"          | ""
}

pub type Part =
  | labeled(Name)      // an answer that mentions the name
  | under_query(Name)  // the same with no label, written into the quoted message
  | quotation(Name)
  | remark(Name)   // a paragraph that mentions the name
  | opening(Name)  // a line that begins with the name
  | heading(Name)  // a line that ends with the chapter's heading

// Each answer has its own number, which is its position in `parts`, counted from 1.
pub fn write(parts: [Part]) -> Text {
  var text = ""
  for at, part in parts {
    number = at + 1
    text.add(match part {
      :labeled(name) => "Q{number}: As in {name.text}\nand in {name.text}, too.\n"
      :under_query(name) => "> [Q{number}] Why?\n\nAs in {name.text}, too.\n\n> Thank you,\n"
      :quotation(name) => "> {name.text}\n"
      :remark(name) => "\nThat's all,\nso now for {name.text}.\n"
      :opening(name) => "{name.text} (The Flood)\n"
      :heading(name) => "And for {name.heading}:\n"
    })
  }

  text
}

// Returns the numbers of the answers that are meant for Chapter 1.
pub fn answered(parts: [Part]) -> List<Number> {
  var meant = List<Number>()
  for at, part in parts {
    turns = parts[..at].filter(earlier => earlier.turns_to() is not none)
    if part is :labeled(_) and turns.is_empty() { meant.push(at + 1) }
    if part is :under_query(_) and not turns.any(turn => turn is :heading(_)) { meant.push(at + 1) }
  }

  meant
}

// Returns the heading of the chapter that the author turns to here.
pub fn Part.turns_to(self) -> Str? {
  match self {
    :labeled(_) | :under_query(_) | :quotation(_) => none
    :remark(name) | :opening(name) | :heading(name) => if name.heading.is_empty() {
      none
    } else {
      name.heading
    }
  }
}

// Returns the headings of all the other chapters that the author names here, even in an answer.
pub fn Part.names(self) -> List<Text> {
  match self {
    :quotation(_) => []
    :labeled(:both) | :under_query(:both) | :remark(:both) | :opening(:both) => [
      "Preface", "Chapter 2",
    ]
    :labeled(name)
      | :under_query(name)
      | :remark(name)
      | :opening(name)
      | :heading(name) => if name.heading.is_empty() { [] } else { [name.heading] }
  }
}
