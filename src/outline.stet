// What a reply is compared with, to tell which chapter each part of it is about.
import ./chapter { Chapter }

// A chapter is known by its position in the book, since two may have the same heading.
pub data Outline { headings: List<Text> = [] }

pub fn Outline.new(chapters: [Chapter]) -> Outline {
  claim result.headings == chapters.map(chapter => chapter.heading())

  Outline { headings: chapters.map(chapter => chapter.heading()) }
}
