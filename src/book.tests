import system { FakeDisk }

with Fs, Disk, FileInfo, FileControl = FakeDisk.new()

// The proofs go by the book that's saved and the one that's read, and don't tie the two together.
test "any book is read back as it was saved" (saved: Book) {
  _lock = lock()
  saved.save()
  expect read() == saved
}

const old_record = `
  {"chapters": [{"name": "1", "queries": [
    {"number": 1, "location": "", "text": "When?", "is_answered": true,
      "answers": [{"reply_id": "a@x", "text": "Soon."}, {"reply_id": "b@x", "text": "May."}]},
    {"number": 2, "location": "", "text": "Who?", "answers": [{"reply_id": "a@x", "text": "Soon."}]}
  ]}]}
  `

test "in an old record, just the open queries' answers are set aside" {
  _lock = lock()
  io.save(path(), old_record)
  expect read().chapters[0].queries.map(query => query.answers.map(answer => answer.is_set_aside))
    == [[false, false], [true]]
}
