test "columns are found by name, as a spreadsheet writes them" {
  file = "\u{feff}Query; Number ;Chapter;Notes\r\n\"Two\r\n lines?\";AQ3; Preface ;x\r\n;;;\r\n"
  expect parse(file) == [Row { chapter: "Preface", number: 3, location: "", text: "Two lines?" }]
}

fn complaint(file: [u8]) -> Text {
  _ = parse(file) catch e { return e.message }
  "none"
}

test "a mistake is named, with its line" {
  head = "chapter,number,query\n"
  expect complaint("") == "the first line has no column called chapter"
  expect complaint("chapter,number,text\n") == "the first line has no column called query"
  expect complaint("{head},1,Why?") == "line 2: the chapter is blank"
  expect complaint("{head}1,1, ") == "line 2: the query is blank"
  expect complaint("{head}1,1,Why?\n1,q1,How?") == "line 3: chapter 1 has query 1 twice"
  expect complaint("{head}1,1,\"Why?").contains("line 2")
  expect complaint([0xe9]).contains("isn't UTF-8")
}

test "a query's number is a whole number from 1" {
  number = each("", "0", "-1", "1.2", "Q", "99999999999999999999")
  expect complaint("chapter,number,query\n1,{number},Why?")
    == "line 2: the number has to be 1 or more, written as 3, Q3 or AQ3"
}

test "a damaged file is read or refused" (position: u8, new_byte: u8?) {
  var file = copy "chapter,number,location,query\n1,Q1,p. 3,\"Why, é?\"\n2,1,,How?\n".bytes
  at = Int(position) % file.size
  if new_byte is some(byte) { file[at] = byte } else { file.truncate(at) }
  rows = parse(file) catch _ { return }
  expect rows.all(row => not row.chapter.is_empty() and not row.text.is_empty())
}
