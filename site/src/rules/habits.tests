import ./strokes { sketch }

const letter_l = "10 16 56"

test "letters turn round when the direction of writing changes, and only then" {
  expect as_read(sketch(letter_l), :plain, :leftward) == sketch("50 56 16")
  expect as_read(sketch(letter_l), :leftward, :plain) == sketch("50 56 16")
  expect as_read(sketch(letter_l), :leftward, :leftward) == sketch(letter_l)
}

test "letters are turned on their side just once" {
  expect as_read(sketch(letter_l), :plain, :sideways) == sketch("05 65 61")
  expect as_read(sketch(letter_l), :sideways, :sideways) == sketch(letter_l)
}

test "a headline overhangs its letter" {
  line = Stroke.line(point(210.0, 200.0), point(790.0, 200.0))
  expect flourish(sketch(letter_l), :headline, false) == line
}

test "a school sets aside its own flourish, and other schools keep it" (body: Stroke) {
  habit = Habit.all[each(0..Habit.all.size)]
  added = flourish([body], habit, true)
  expect (added is not none) == adds_flourish(habit)
  stroke = added else return
  expect as_read([body, stroke], habit, habit) == [body]
  expect as_read([body, stroke], habit, :plain) == [body, stroke]
}
