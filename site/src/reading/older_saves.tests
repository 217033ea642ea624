// Notebooks as earlier versions of the page saved them. They're spelled out here, and not written
// by today's code, so that they keep the form that they really had.
import json
import ../rules/helpers { day }

// A line had no "skips" until one time of a date could be skipped, and no "kept" or "beat" until
// dates had roles.
pub type Version = before_skips | before_roles

// Its dates are written as "2027-01-08".
pub data OlderLine {
  id: Int = 1,
  text: Text,
  added_on: Text = "2027-01-08",
  changed_on: Text? = none,
  settled: List<(Text, Text)> = [],
  skipped: List<Text> = [],
  moved: List<(Text, Text)> = [],
}

pub fn older_save(version: Version, lines: [OlderLine]) -> Text {
  `{"lines":[`
    + lines.map(line => "[{line.id},{line.as_saved(version)}]").join(",")
    + `],"holidays":{"country":"united_states","left_out":[],"counts_days_off":true,"own":[]}}`
}

fn OlderLine.as_saved(self, version: Version) -> Text {
  context = object([
    ("today", "{day(@changed_on else @added_on)}"),
    ("counted_from", "{day(@added_on)}"),
    ("settled", object(@settled.map(((key, meant)) => (key, "{day(meant)}")))),
  ])
  changes = @skipped.map(usual => json.fill(`[?,"skipped"]`, day(usual)))
    + @moved.map(((usual, to)) => json.fill(`[?,{"moved":?}]`, day(usual), day(to)))
  var fields: List<(Text, Text)> = [
    ("text", json.quote(@text)),
    ("context", context),
    ("changes", "[{changes.join(",")}]"),
  ]
  if version != :before_skips { fields.push(("skips", "[]")) }
  fields.push(("is_example", "false"))
  object(fields)
}

fn object(fields: [(Text, Text)]) -> Text {
  "\{" + fields.map(((name, value)) => "{json.quote(name)}:{value}").join(",") + "}"
}

test "an older save is spelled as the page wrote it" {
  line = OlderLine {
    text: "physio on Mondays for 6 weeks",
    changed_on: "2027-01-09",
    settled: [("for", "2027-01-08")],
    skipped: ["2027-01-11"],
    moved: [("2027-01-18", "2027-01-19")],
  }

  written = `{"lines":[[1,{"text":"physio on Mondays for 6 weeks",`
    + `"context":{"today":20827,"counted_from":20826,"settled":{"for":20826}},`
    + `"changes":[[20829,"skipped"],[20836,{"moved":20837}]],"skips":[],"is_example":false}]],`
    + `"holidays":{"country":"united_states","left_out":[],"counts_days_off":true,"own":[]}}`
  expect older_save(:before_roles, [line]) == written
  expect older_save(:before_skips, [line]) == written.replace(`"skips":[],`, "")
}
