import ../lesson/examples { Example }

with Intl = messages.English {}

test "the marked lines are those of what has just happened" {
  timeline = Example.floating_garbage.lesson().tape.timeline()
  last_lines =
    [1, 2, 3, 8, 9].map(now => source.lines()[(lines_run(timeline, now) else (1, 1)).1 - 1].trim())
  expect last_lines == ["shade(v)", "shade(ref)", "shade(obj)", "free(obj)", "obj.color = WHITE"]
}

test "with the barrier off, a write doesn't run the barrier's lines" {
  expect lines_run(Example.lost_object.lesson().tape.timeline(), 3) == (24, 24)
}
