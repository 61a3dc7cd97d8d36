import system { FakeDisk }

with Fs, Disk, FileInfo, FileControl = FakeDisk.new()

// The proofs go by the book that's saved and the one that's read, and don't tie the two together.
test "any book is read back as it was saved" (saved: Book) {
  _lock = lock()
  saved.save()
  expect read() == saved
}
