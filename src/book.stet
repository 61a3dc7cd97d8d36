// All that the chaser remembers about a book, and the file that it's kept in.
import io
import json { Json }
import ./chapter { Chapter }
import ./chapter_names
import ./problem { Problem }

pub data Book { chapters: List<Chapter> = [] }

pub Book is Json { is_saved = true }

pub fn Book.find_chapter(self, name: Str) -> Int? {
  @chapters.find_where(chapter => chapter.name == name)
}

pub fn Book.require_chapter(self, name: Str) -> Int {
  @find_chapter(name) else fail Problem { message: "there's no chapter called {name}" }
}

// Returns the position of the chapter, which is added at the end if it's new.
pub fn Book.find_or_add_chapter(edit self, name: Str) -> Int {
  if @find_chapter(name) is some(at) { return at }
  @chapters.push(Chapter.new(name))
  @chapters.size - 1
}

// Looks for a chapter that's an earlier one respelled, and returns their names in that order. The
// first `kept` chapters are let be, since an old book may have such a pair.
pub fn Book.find_respelled(self, kept: Int) -> (Text, Text)? {
  claim (result is none) == @has_no_respelling(kept)

  var names = Map<Text, Text>()
  for at, chapter in @chapters {
    // `names` has the keys of just the chapters so far.
    invariant every earlier in 0..at {
      names.has(chapter_names.spelling_key(@chapters[earlier].name))
    }

    invariant every seen, _ in names {
      any earlier in 0..at { chapter_names.spelling_key(@chapters[earlier].name) == seen }
    }

    key = chapter_names.spelling_key(chapter.name)
    if at >= kept and names.get(key) is some(earlier) { return (earlier, chapter.name) }
    names[key] = chapter.name
  }

  none
}

pub spec fn Book.has_no_respelling(self, kept: Int) -> Bool {
  every later, added in @chapters {
    later < kept or every earlier in 0..later {
      chapter_names.spelling_key(@chapters[earlier].name) != chapter_names.spelling_key(added.name)
    }
  }
}

// No chapter, query, answer or message of the earlier book has been lost or rewritten.
pub spec fn Book.continues(self, earlier: Book) -> Bool {
  @chapters.size >= earlier.chapters.size and every at, was in earlier.chapters {
    @chapters[at].name == was.name
      and @chapters[at].keeps_queries(was)
      and @chapters[at].keeps_messages(was)
  }
}

pub proof fn continuing_is_transitive(first: Book, second: Book, third: Book) {
  require second.continues(first), third.continues(second)
  claim third.continues(first)
}

pub spec fn Book.has_answered(self, at: Int, number: Int) -> Bool {
  @chapters.get(at) is some(chapter) and chapter.has_answered(number)
}

// What sending does to a book.
pub spec fn Book.only_adds_messages(self, earlier: Book) -> Bool {
  @chapters.size == earlier.chapters.size and every at, was in earlier.chapters {
    @chapters[at].name == was.name
      and @chapters[at].queries == was.queries
      and @chapters[at].keeps_messages(was)
  }
}

// What reading replies does to a book.
pub spec fn Book.only_adds_answers(self, earlier: Book) -> Bool {
  @chapters.size == earlier.chapters.size
    and every at, was in earlier.chapters { @chapters[at].only_adds_answers(was) }
}

// A command that saves holds this from before it reads, so that two runs take turns.
pub fn lock() -> io.Lock {
  io.make_folders("chaser-data")
  held = io.lock("chaser-data/")

  // A run that was killed may have left a save that a power cut could still undo.
  io.sync("chaser-data")
  held
}

fn path() -> Path { "chaser-data/book.json" }

// Returns an empty book if nothing has been saved yet.
pub fn read() -> Book {
  saved = io.read(path()) catch io.Error { reason: :missing, .. } { return Book {} }

  json.decode_saved<Book>(saved) catch e {
    fail Problem { message: "chaser-data/book.json can't be read: {e}" }
  }
}

pub fn Book.save(self) {
  claim if succeeds { io.save(path(), json.pretty(json.encode(self))) returned _ }

  io.save(path(), json.pretty(json.encode(self)))
}
