// Layers of paint, which are kept in tiles of 8 by 2 pixels, so that a channel fills one vector.
import masks
import ./canvas { linen }
import ./picture { height, width }

pub const tile_width = 8
pub const tile_pixels = 2 * tile_width
pub const rows = height / 2

// The canvas's columns of tiles are dealt in turn to this many panels, which are painted in
// parallel. So the panels get about the same work, wherever it is. A layer covers one panel.
pub const panels = 4
pub const columns = width / tile_width / panels
pub type PanelId = Int where 0 <= it < panels

// Returns the x of the leftmost pixels in one of a panel's columns.
pub fn left_edge(panel: PanelId, column: Size) -> Int { (column * panels + panel) * tile_width }

pub type Row = Int where 0 <= it < rows
type Pixel = Int where 0 <= it < tile_pixels
pub type Channel = [F32; tile_pixels]

pub inline fn channel(value: fn(Pixel) -> F32) -> Channel {
  var values = [F32(0); tile_pixels]
  for k in 0..tile_pixels { values[k] = value(k) }
  values
}

// Over a pixel whose color is c, a tile gives `color + clearness * c`.
pub data Tile { color: [Channel; 3], clearness: Channel }

pub const clear_tile = Tile { color: [[0.0; tile_pixels]; 3], clearness: [1.0; tile_pixels] }

pub const bare_tile = Tile {
  color: [[linen.red; tile_pixels], [linen.green; tile_pixels], [linen.blue; tile_pixels]],
  clearness: [0.0; tile_pixels],
}

// A set of tiles, as a bit for each row of each column.
pub type Region = [u64; columns]

pub inline fn each_row(bits: u64, visit: fn(Row)) {
  var left = bits
  while left != 0 {
    visit(masks.first_set_bit(left))
    left = masks.clear_first_set_bit(left)
  }
}

// Only the tiles that have paint are stored, and the first slot stands for all the others. A tile's
// depth is at least the number of strokes on any one of its pixels.
pub type Layer {
  pub readonly painted: Region = [0; columns],
  slots: [[u16; rows]; columns] = [[0; rows]; columns],
  tiles: List<Tile> = [],
  depths: List<F32> = [],
}

pub fn Layer.new() -> Layer { Layer {} }

// Makes the layer clear, with room for this many tiles. It keeps the memory that it had.
pub fn Layer.reset(edit self, room: Size) {
  (@painted, @slots) = ([0; columns], [[0; rows]; columns])
  @tiles.clear()
  @depths.clear()
  @tiles.reserve(1 + room)
  @depths.reserve(1 + room)
  @tiles.push(clear_tile)
  @depths.push(0.0)
}

pub inline fn Layer.add(edit self, column: Size, row: Row, tile: Tile, depth: F32) {
  @painted[column] |= u64(1) << row
  @slots[column][row] = u16(@tiles.size)
  @tiles.push(tile)
  @depths.push(depth)
}

pub inline fn Layer.tile(self, column: Size, row: Row) -> read Tile { @tiles[@slots[column][row]] }

pub inline fn Layer.depth(self, column: Size, row: Row) -> F32 { @depths[@slots[column][row]] }
