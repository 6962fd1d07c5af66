// Helpers for reading refusals in tests.
import ./parse { parse }
import ./problem { Problem }

// The summary of what the parser has against a ticket, or else "accepted".
pub fn complaints(text: Str) -> Text {
  _ = parse(text) catch refusal { return summary(refusal.problems) }
  "accepted"
}

// Gives one line for each problem, such as "7 6: there's already a panel named 'a'".
pub fn summary(problems: [Problem]) -> Text {
  problems.map(each => "{each.lines.map(line => "{line}").join(" ")}: {each.message}").join("\n")
}
