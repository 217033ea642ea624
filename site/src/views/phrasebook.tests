import test_tabs
import ../calendar/notebook { Line }
import ../rules/helpers { march_1 }
import ../rules/holidays { Holidays }
import ./steps { new_line, open }

test "every line that's offered is understood, all year round" {
  for line in topics.flat_map(topic => topic.lines) {
    for day in march_1..march_1 + 366 by 5 {
      expect Line(line, day, Holidays {}).reading(Holidays {}) is :understood(_)
    }
  }
}

test "picking a line puts it in the field" with test_tabs {
  tab = open()
  tab.click("What can I write?")
  tab.click("dentist tomorrow at 2:30 pm")
  expect tab.value(new_line) == "dentist tomorrow at 2:30 pm" and tab.is_focused(new_line)
}
