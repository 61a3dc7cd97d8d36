// No query is loaded, so nothing here is a copy.
fn mentioned(text: Str) -> List<Int> { find(written.split(text)).keys().sorted() }

test mentioned {
  "q2's hard, as are *AQ3*/_Q04_"                   => [2, 3, 4]
  "Q2, Q2 and [Q2]"                                 => [2]
  "2, A2, Q 2, Q2é, éQ2, Q0, Q99999999999999999999" => []
  "> See Q2."                                       => []
  "-- \nQ2"                                         => [2]
  "> [Q2] Who\n> is it?\n>\n\nSmith."               => [2]
  "> [Q2] Who?\n> [Q3] Pages?\n\npp. 4-9."          => [3]
  "> [Q2] Who?\n>\n> Thank you,\n\nAnn"             => []
  "> [Q2] Who?\n\n\u{200b}"                         => []
}
