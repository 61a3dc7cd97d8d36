// `load` adds and corrects queries, and takes a file whole or not at all.
import unicode
import server/scenarios { check_all_or_nothing, check_concurrent, read_file, write_file }
import ../main { complaint, output, queries_csv, with_book, with_queries }
import ./mail { read_mail, reply_to, sent_id }

test "loading a file again adds and corrects queries" with scenarios {
  with_book(() => {
    write_file("queries.csv", queries_csv.replace("1978", "1789") + "\n2,1,,Source?")
    expect output("load queries.csv") == "Queries: 1 new, 1 corrected, 2 unchanged."
    expect output("status").contains("1987 or 1789?")
  })
}

test "a query that's been sent keeps its wording" with scenarios {
  with_book(() => {
    _ = output("send")
    write_file("queries.csv", queries_csv.replace("1978", "1789"))
    expect complaint("load queries.csv").contains("chapter 1 query 1 was sent with other wording")
  })
}

test "a file with a mistake loads nothing" with scenarios {
  with_book(() => {
    before = output("status")
    write_file("bad.csv", "chapter,number,query\n2,1,Source?\n2,2,\n")
    expect complaint("load bad.csv") == "bad.csv: line 3: the query is blank"
    expect complaint("load none.csv") == "\"none.csv\": no such file or folder"
    expect output("status") == before
  })
}

test "whatever fails, a file is loaded whole or not at all" with scenarios {
  with_book(() => {
    write_file("more.csv", "chapter,number,query\n1,3,Source?\n2,1,Title?\n")
    check_all_or_nothing("load more.csv", reads: ["status"])
  })
}

test "two loads at once lose nothing" with scenarios {
  with_book(() => {
    write_file("a.csv", "chapter,number,query\n1,3,Source?\n")
    write_file("b.csv", "chapter,number,query\n1,4,Title?\n")
    check_concurrent("load a.csv", "load b.csv", reads: ["status"])
  })
}

fn respelling(file: Str, earlier: Str, later: Str) -> Text {
  "{file}: \"{later}\" is nearly the name of the chapter \"{earlier}\". Spell each chapter's name one way"
}

test "a file that respells a chapter loads nothing" with scenarios {
  with_queries("chapter,number,location,query\n01,1,p. 3,1987 or 1978?", () => {
    rows = "chapter,number,location,query\n03,1,,Which edition?\n1,1,p. 3,1987 or 1978?\n"
    write_file("again.csv", rows)
    expect complaint("load again.csv") == respelling("again.csv", "01", "1")
    write_file("again.csv", rows.replace("\n1,", "\n01,"))
    expect output("load again.csv") == "Queries: 1 new, 0 corrected, 1 unchanged."
  })
}

// Different chapters, with a "<" where a word may come, and a "#" where zeros may.
table Named       | text: Str {
  one             | "<#1"
  ten             | "<#10"
  hundred_and_one | "<#101"
  eleven          | "<#11"
  zero            | "<#0"
  titled          | "<#1 Ebb"
  lettered        | "Annexe É #1"
  worded          | "Chapters"
  like_worded     | "s"
}

table ChapterWord | text: Str {
  nothing         | ""
  whole           | "Chapter "
  short           | "chap"
  dotted          | "Ch. "
}

data Spelling { named: Named, word: ChapterWord, zeros: Bool, is_upper: Bool }

fn Spelling.name(self) -> Text {
  name = @named.text.replace("<", @word.text).replace("#", if @zeros { "00" } else { "" })
  if @is_upper { unicode.upper(name) } else { name }
}

test "a chapter is added just if no other in the book or the file is the same one respelled" (
  first: Spelling,
  drawn: Spelling,
  is_same_chapter: Bool,
  is_loaded: Bool,
) with scenarios {
  second = if is_same_chapter { Spelling { ..drawn, named: first.named } } else { drawn }
  row = "{first.name()},1,Why?"
  with_queries("chapter,number,query\n{if is_loaded { row } else { "Index,1,Why?" }}", () => {
    before = read_file("chaser-data/book.json")
    rest = if is_loaded { "Index,1,Why?" } else { row }
    write_file("more.csv", "chapter,number,query\n{rest}\n{second.name()},2,Who?\n")
    if first.named == second.named and first.name() != second.name() {
      expect complaint("load more.csv") == respelling("more.csv", first.name(), second.name())
      expect read_file("chaser-data/book.json") == before
    } else {
      expect output("load more.csv") == "Queries: 2 new, 0 corrected, 0 unchanged."
    }
  })
}

test "a book that already has a chapter spelled two ways goes on working" with scenarios {
  with_book(() => {
    record = read_file("chaser-data/book.json") else ""
    write_file("chaser-data/book.json", record.replace("Preface", "Chapter 1"))
    write_file("more.csv", "chapter,number,query\n1,3,Why?\nChapter 1,2,Who?\n2,1,When?\n")
    expect output("load more.csv") == "Queries: 3 new, 0 corrected, 0 unchanged."
    expect output("send").count("Sent the first message") == 3
    expect read_mail([reply_to(sent_id(1), "> [Q2] Who?\n\nHume.\n\n> Thank you,")])
      == "Chapter 1: Q2 answered: Hume.\nRead 1 message, and found 1 new answer."
  })
}
