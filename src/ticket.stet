// What a ticket says.
//
// Picture the roll unrolled face up, with its cut end at the top. `across` is measured from its
// left edge, and `along` from its cut end.
import ./length { Distance, Length, Offset, Unit }
import ./printout { is_word }

// A direction on the roll, where up is toward the cut end. A panel faces the way its top points.
pub type Direction = up | right | down | left

// A repeat is none if the design doesn't change in that direction, as with stripes or plain cloth.
pub data Repeat { across: Length?, along: Length? }

// The middle of any one motif. On stripes it's the middle of a stripe, and the other number is
// none.
pub data Motif { across: Offset?, along: Offset?, line: Int }

pub data Roll { width: Length, length: Length, repeat: Repeat }

// The size is the cut size, with the panel upright. A panel with no facing may be turned any way.
pub data Panel { name: Text, width: Length, height: Length, facing: Direction?, line: Int }

// A side of a panel, named as it is with the panel upright.
pub type Side = top | right | bottom | left

pub data Edge { panel: Size, side: Side }

// Hold the first panel upright, and lay the second against it. The second edge then begins `offset`
// past the start of the first, which is its top end or its left end.
pub data Seam { first: Edge, second: Edge, offset: Offset, line: Int }

// The point of an upright panel that's to be the middle of a motif, measured from its cut edges.
// With no `top`, any height will do.
pub data Center { panel: Size, left: Distance, top: Distance?, line: Int }

pub data SettingLines { roll: Int, repeat: Int, margin: Int }

pub type Ticket {
  pub readonly unit: Unit,
  pub readonly roll: Roll,
  pub readonly motif: Motif?,
  pub readonly has_nap: Bool,
  pub readonly margin: Distance,
  pub readonly gap: Distance,  // the least waste between two panels, either across or along
  pub readonly panels: List<Panel>,
  pub readonly seams: List<Seam>,
  pub readonly centers: List<Center>,
  pub readonly lines: SettingLines,
}
  // On napped cloth, every panel says which way it faces.
  claim if @has_nap {
    every panel in @panels { panel.facing is not none }
  }

  // The motif is given in just the directions that have a repeat.
  claim if @motif is some(motif) { motif.suits(@roll.repeat) }

  claim @roll.repeat.can_be_written()
  claim @panels.size > 0 and every panel in @panels { panel.can_be_written() }
  claim every seam in @seams { max(seam.first.panel, seam.second.panel) < @panels.size }
  claim every center in @centers { center.panel < @panels.size and @motif is not none }

pub fn Ticket.unsewn(
  unit: Unit,
  roll: Roll,
  motif: Motif?,
  has_nap: Bool,
  margin: Distance,
  gap: Distance,
  take panels: List<Panel>,
  lines: SettingLines,
) -> Ticket {
  proved require roll.repeat.can_be_written()
  proved require if motif is some(given) { given.suits(roll.repeat) }
  proved require panels.size > 0 and every panel in panels { panel.can_be_written() }
  proved require if has_nap {
    every panel in panels { panel.facing is not none }
  }

  Ticket { unit, roll, motif, has_nap, margin, gap, panels, seams: [], centers: [], lines }
}

pub fn Ticket.with_seams(self, take seams: List<Seam>) -> Ticket {
  proved require every seam in seams { max(seam.first.panel, seam.second.panel) < @panels.size }

  Ticket { ..self, seams }
}

pub fn Ticket.with_centers(self, take centers: List<Center>) -> Ticket {
  proved require every center in centers { center.panel < @panels.size and @motif is not none }

  Ticket { ..self, centers }
}

// A design that recurred every tick or two would look the same when it's turned. No ticket has one.
pub spec fn Repeat.can_be_written(self) -> Bool {
  (if @across is some(repeat) { repeat >= length.finest })
    and (if @along is some(repeat) { repeat >= length.finest })
}

pub spec fn Panel.can_be_written(self) -> Bool {
  is_word(@name) and @width % length.finest == 0 and @height % length.finest == 0
}

pub spec fn Motif.suits(self, repeat: Repeat) -> Bool {
  not repeat.is_plain()
    and (@across is none) == (repeat.across is none)
    and (@along is none) == (repeat.along is none)
}

pub fn Repeat.is_plain(self) -> Bool { @across is none and @along is none }

pub fn Panel.side_length(self, side: Side) -> Length {
  if side is :top | :bottom { @width } else { @height }
}

// Whether going from a side's start to its end is going clockwise around the panel.
fn Side.runs_clockwise(self) -> Bool { self is :top | :right }

// Whether the two edges run opposite ways once they're sewn, as when a top is sewn to a top.
pub fn Seam.is_reversed(self) -> Bool {
  @first.side.runs_clockwise() == @second.side.runs_clockwise()
}

pub fn Ticket.edge_length(self, edge: Edge) -> Length { @panels[edge.panel].side_length(edge.side) }
