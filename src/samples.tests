// Helpers for writing tickets in tests.
import ./problem { Problem }

// The settings take lines 1 to 5 (units, roll, repeat, nap and margin), so `body` starts at line 6.
pub fn source(
  body: Str,
  roll: Str = "width 140 length 1000",
  repeat: Str = "none",
  nap: Str = "no",
) -> Text {
  "units cm\nroll {roll}\nrepeat {repeat}\nnap {nap}\nmargin 1\n{body}"
}

// Gives one line for each problem, such as "7 6: there's already a panel named 'a'".
pub fn summary(problems: [Problem]) -> Text {
  problems.map(each => "{each.lines.map(line => "{line}").join(" ")}: {each.message}").join("\n")
}
