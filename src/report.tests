import ./parse { parse }
import ./plan { plan }
import ./samples { source }

test "columns line up on a terminal, whatever letters the names have" {
  name =
    each("a", "siège", "sie\u{300}ge", "背もたれ", "a\u{200b}b", "a_name_wider_than_its_heading")
  text = source("panel {name} 140 x 0.0625 facing up\npanel z 9.5 x 100 facing down")
  columns = unicode.format_table(
    [
      ["panel", "facing", "across (cm)", "along (cm)"],
      [name, "up", "0 to 140", "0 to 0.0625"],
      ["z", "down", "0 to 9.5", "0.0625 to 100.0625"],
    ],
    [],
  )

  expect render(plan(parse(text), effort: 0))
    == "{legend}\n\n{columns}\nLength used: 100.0625 cm of 1000 cm\n"
}
