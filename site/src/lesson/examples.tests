with Intl = messages.English {}

// The objects that are left at each bookmark.
fn survivors(example: Example) -> List<Text> {
  lesson = example.lesson()
  lesson.bookmarks.map(bookmark => {
    heap = bookmark.tape.timeline().moments[bookmark.tape.events.size].heap
    heap.objects.map(id => lesson.figures[id].name).join(" ")
  })
}

test "each example frees what its captions say" {
  expect survivors(:lost_object)[3..] == ["A B C D E", "A B", "A B C D E", "A B C"]
  expect survivors(:cycles)[1..] == ["Ana Bia X Y Z Eco", "Ana Bia", "Ana Bia", ""]
  expect survivors(:floating_garbage)[2..] == ["A B C D E", "A B C D E", "A C E"]
}

test "the floating garbage is shown just after each sweep" {
  lesson = Example.floating_garbage.lesson()
  for bookmark in lesson.bookmarks[3..] {
    expect lesson.tape.timeline().moments[bookmark.tape.events.size].phase == :swept
  }
}
