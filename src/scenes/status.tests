// What `status` shows.
import server/scenarios { move_clock, write_file }
import ../main { chase_daily, output, with_book }
import ./mail { read_mail, reply_to, sent_id }

test "status lists the loaded queries in order" with scenarios {
  with_book(() => {
    expect output("status") == """
      Chapter 1: 2 of 2 open. Not sent yet.
        Q1  open  not sent  (p. 3) 1987 or 1978?
        Q2  open  not sent  Is Smyth the Smith of p. 2?

      Preface: 1 of 1 open. Not sent yet.
        Q1  open  not sent  Please supply a date.

      Open: 3 of 3 queries, in 2 of 2 chapters.
      """
  })
}

test "status shows what's open, and how many times each query has been chased" with scenarios {
  with_book(() => {
    _ = output("send")
    _ = chase_daily(1, 8)
    _ = read_mail([reply_to(sent_id(0), "Q1: 1978."), reply_to(sent_id(1), "Q1: May.")])
    write_file("more.csv", "chapter,number,query\n1,3,Source?\n")
    _ = output("load more.csv")
    _ = chase_daily(9, 13)
    expect output("status") == """
      Chapter 1: 2 of 3 open. Last sent 2027-03-13. Next reminder in 2 days.
        Q2  open  chased 2 times  Is Smyth the Smith of p. 2?
        Q3  open  chased 0 times  Source?

      Open: 2 of 4 queries, in 1 of 2 chapters.
      """

    move_clock(48h)
    expect output("status --all") == """
      Chapter 1: 2 of 3 open. Last sent 2027-03-13. A reminder is due.
        Q1  answered  chased 1 time   (p. 3) 1987 or 1978?
                                      Reply: 1978.
        Q2  open      chased 2 times  Is Smyth the Smith of p. 2?
        Q3  open      chased 0 times  Source?

      Preface: 0 of 1 open. Last sent 2027-03-08. Done.
        Q1  answered  chased 1 time  Please supply a date.
                                     Reply: May.

      Open: 2 of 4 queries, in 1 of 2 chapters.
      """
  })
}
