// Where a name meets a date or a time. These lines are typed on Friday, January 8, 2027.
import ./samples { said }

test "a dose after a time or a date isn't taken for more of it" {
  (line, flagged) = each(
    ("at 9pm - 20 mg statin every day", "20 mg"),
    ("every day at 8am - 2 pills", "2 pills"),
    ("8:30 - 2 pills every day", "2 pills"),
    ("tomorrow, 20 mg statin", "20 mg"),
    ("daily from tomorrow - 20 mg statin", "20 mg"),
    ("March 3, 20-minute walk", "20-minute"),
    ("March 3, 4th dose", "4th dose"),
  )
  expect said(line) == "?{flagged}"
}
