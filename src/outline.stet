// What a reply is compared with, to tell which chapter each part of it is about.
import unicode
import ./chapter { Chapter }

// A chapter is known by its position in the book, since two may have the same heading.
pub data Outline {
  headings: List<Text> = [],
  wordings: Map<Int, List<Wording>> = Map(),  // by the query's number, and in the book's order
}

pub data Wording { chapter: Int, letters: Text }

pub fn Outline.new(chapters: [Chapter]) -> Outline {
  claim result.headings == chapters.map(chapter => chapter.heading())

  var wordings = Map<Int, List<Wording>>()
  for at, chapter in chapters {
    for query in chapter.queries {
      wording = Wording { chapter: at, letters: letters_of(query.wording()) }
      wordings.get_or_insert(query.number, []).push(wording)
    }
  }

  Outline { headings: chapters.map(chapter => chapter.heading()), wordings }
}

// Returns just the letters and digits, in lower case.
pub fn letters_of(text: Str) -> Text {
  var letters = ""
  for c in unicode.name_key(text).chars {
    if unicode.is_letter(c) or unicode.is_digit(c) { letters.push_char(c) }
  }

  letters
}
