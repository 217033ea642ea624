import ../rules/helpers { today }
import ../rules/holidays { Holidays }
import ./entries { Plan }
import ./notebook { Line, Notebook }

pub fn plans_of(lines: [Str], chose_chart: Bool? = none) -> List<Plan> {
  var notebook = Notebook { lines: Map(), holidays: Holidays {} }
  for line in lines {
    _ = notebook.add(Line { ..Line(line, today, Holidays {}), chose_chart })
  }

  entries.plans_in(notebook)
}
