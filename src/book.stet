// All that the chaser remembers about a book, and the file that it's kept in.
import io
import json { Json }
import ./chapter { Chapter }
import ./problem { Problem }

pub data Book { chapters: List<Chapter> = [] }

pub Book is Json { is_saved = true }

pub fn Book.find_chapter(self, name: Str) -> Int? {
  @chapters.find_where(chapter => chapter.name == name)
}

pub fn Book.require_chapter(self, name: Str) -> Int {
  @find_chapter(name) else fail Problem { message: "there's no chapter called {name}" }
}

// Returns the position of the chapter, which is added at the end if it's new.
pub fn Book.find_or_add_chapter(edit self, name: Str) -> Int {
  if @find_chapter(name) is some(at) { return at }
  @chapters.push(Chapter.new(name))
  @chapters.size - 1
}

// A command that saves holds this from before it reads, so that two runs take turns.
pub fn lock() -> io.Lock {
  io.make_folders("chaser-data")
  held = io.lock("chaser-data/")

  // A run that was killed may have left a save that a power cut could still undo.
  io.sync("chaser-data")
  held
}

fn path() -> Path { "chaser-data/book.json" }

// Returns an empty book if nothing has been saved yet.
pub fn read() -> Book {
  saved = io.read(path()) catch io.Error { reason: :missing, .. } { return Book {} }

  json.decode_saved<Book>(saved) catch e {
    fail Problem { message: "chaser-data/book.json can't be read: {e}" }
  }
}

pub fn Book.save(self) {
  claim if succeeds { io.save(path(), json.pretty(json.encode(self))) returned _ }

  io.save(path(), json.pretty(json.encode(self)))
}
