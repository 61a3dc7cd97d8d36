fn named(line: Str) -> Text? {
  Names(["Chapter 2", "Chapter 07", "Appendix", "Appendix B", "Préface"]).first_in(line)?.heading
}

test "a numbered chapter is named by a word, perhaps a stop and spaces, and its number" {
  name = "{each("chapter", "Chap", "CH")}{each("", ".")}{each("", " ", " \t", "\u{a0}")}2"
  expect named(name) == "Chapter 2" and named("As in ({name}).") == "Chapter 2"
  expect named("x{name}") is none and named("{name}0") is none and named("{name}a") is none
}

test named {
  "Chapter 7"                       => "Chapter 07"
  "chapter 2's"                     => "Chapter 2"
  "the PRÉFACE, then chapter 2"     => "Préface"
  "chapter 20, ch 2, the préface"   => "Chapter 2"
  "pre\u{301}face"                  => "Préface"
  "appendix  b"                     => "Appendix B"
  "appendix by Friday"              => "Appendix"
  "préfaces"                        => none
  "préface\u{301}"                  => none
  "éch 2"                           => none
  "2"                               => none
  "chapt 2"                         => none
  "chapters 2 and 7"                => none
  "chapter two"                     => none
  "chapter 99999999999999999999992" => none
}

test "a line begins with a name even if that's in bold" {
  names = Names(["Chapter 2"])
  expect names.first_in(each("Ch. 2 answers", "*Ch. 2* answers"))?.begins_line == true
  expect names.first_in(each("See ch. 2", "(Ch. 2 agrees.)"))?.begins_line == false
}

test "a chapter is named by its heading, whatever that is" (heading: Text) {
  if unicode.trim(heading).is_empty() { return }  // `load` refuses a blank name.
  expect Names([heading]).first_in("~ {heading} ~")?.heading == heading
}

test "a number that runs on into the rest of a name doesn't name that chapter" {
  heading = each("2.1 Tides", "2a Tides", "2-3 Tides", "2:Tides", "Part 2 Tides", "20 Tides")
  expect Names([heading]).first_in("Chapter 2") is none
}
