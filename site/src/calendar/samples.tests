import ../rules/helpers { march_1 }
import ../rules/holidays { Holidays }
import ./entries { Plan }
import ./notebook { Line, Notebook }

pub fn plans_of(lines: [Str], chose_chart: Bool? = none) -> List<Plan> {
  var notebook = Notebook { lines: Map(), holidays: Holidays {} }
  for line in lines {
    _ = notebook.add(Line { ..Line(line, march_1, Holidays {}), chose_chart })
  }

  entries.plans_in(notebook)
}
