// What a ticket says.
//
// Picture the roll unrolled face up, with its cut end at the top. `across` is measured from its
// left edge, and `along` from its cut end.
import ./length { Distance, Length, Unit }

// A direction on the roll, where up is toward the cut end. A panel faces the way its top points.
pub type Direction = up | right | down | left

// A repeat is none if the design doesn't change in that direction, as with stripes or plain cloth.
pub data Repeat { across: Length?, along: Length? }

pub data Roll { width: Length, length: Length, repeat: Repeat }

// The size is the cut size, with the panel upright. A panel with no facing may be turned any way.
pub data Panel { name: Text, width: Length, height: Length, facing: Direction?, line: Int }

pub data SettingLines { roll: Int, repeat: Int, margin: Int }

pub data Ticket {
  unit: Unit,
  roll: Roll,
  margin: Distance,
  panels: List<Panel>,
  lines: SettingLines,
}
