// Layers of paint, which are kept in tiles of 8 by 2 pixels, so that a channel fills one vector.
import masks
import ./canvas { linen }
import ./picture { height, width }

pub const tile_width = 8
pub const tile_pixels = 2 * tile_width
pub const rows = height / 2

// The canvas's columns of tiles are dealt in turn to this many panels, which are painted in
// parallel. So the panels get about the same work, wherever it is. A layer covers one panel.
pub const panels = 4
pub const columns = width / tile_width / panels
pub type PanelId = Int where 0 <= it < panels

// Returns the x of the leftmost pixels in one of a panel's columns.
pub fn left_edge(panel: PanelId, column: Size) -> Int { (column * panels + panel) * tile_width }

pub type Row = Int where 0 <= it < rows
pub type Pixel = Int where 0 <= it < tile_pixels
pub type Channel = [F32; tile_pixels]

pub inline fn channel(value: fn(Pixel) -> F32) -> Channel {
  var values = [F32(0); tile_pixels]
  for k in 0..tile_pixels { values[k] = value(k) }
  values
}

// Over a pixel whose color is c, a tile gives `color + clearness * c`.
pub data Tile { color: [Channel; 3], clearness: Channel }

pub const clear_tile = Tile { color: [[0.0; tile_pixels]; 3], clearness: [1.0; tile_pixels] }

pub const bare_tile = Tile {
  color: [[linen.red; tile_pixels], [linen.green; tile_pixels], [linen.blue; tile_pixels]],
  clearness: [0.0; tile_pixels],
}

// A set of tiles, as a bit for each row of each column.
pub type Region = [u64; columns]

pub inline fn each_row(bits: u64, visit: fn(Row)) {
  var left = bits
  while left != 0 {
    visit(masks.first_set_bit(left))
    left = masks.clear_first_set_bit(left)
  }
}

// A position in a Pool. The first holds a clear tile, which stands for any that has no paint.
type Slot = u16

pub type Layer {
  pub readonly painted: Region = [0; columns],
  slots: [[Slot; rows]; columns] = [[0; rows]; columns],
}

pub const clear_layer = Layer {}

// The tiles of one panel's layers. A tile's doubt is the most that any of its pixels has.
pub type Pool { tiles: List<Tile>, doubts: List<F32>, unused: List<Slot> = [] }

// A pool can grow past this, but growing touches more memory, and a cat needs about half of it.
const first_capacity = 4000

pub fn Pool.new() -> Pool {
  var pool = Pool { tiles: [], doubts: [] }
  pool.tiles.reserve(first_capacity)
  pool.doubts.reserve(first_capacity)
  pool.tiles.push(clear_tile)
  pool.doubts.push(0.0)
  pool
}

// Gives the layer a tile where it had none.
pub inline fn Pool.add(
  edit self,
  edit layer: Layer,
  column: Size,
  row: Row,
  tile: Tile,
  doubt: F32,
) {
  layer.painted[column] |= u64(1) << row
  if @unused.pop() is some(slot) {
    layer.slots[column][row] = slot
    (@tiles[slot], @doubts[slot]) = (tile, doubt)
  } else {
    layer.slots[column][row] = Slot(@tiles.size)
    @tiles.push(tile)
    @doubts.push(doubt)
  }
}

// Makes the layer clear, so that its tiles can be used again.
pub fn Pool.erase(edit self, edit layer: Layer) {
  first = @unused.size
  for column, painted in layer.painted[..] {
    each_row(painted, row => @unused.push(layer.slots[column][row]))
  }

  // The next layer gets them in the same order, which is quicker to read.
  @unused[first..].reverse()
  layer = clear_layer
}

pub inline fn Pool.tile(self, layer: Layer, column: Size, row: Row) -> edit Tile {
  @tiles[layer.slots[column][row]]
}

pub inline fn Pool.doubt(self, layer: Layer, column: Size, row: Row) -> F32 {
  @doubts[layer.slots[column][row]]
}

pub inline fn Pool.prefetch(self, layer: Layer, column: Size, bits: u64) {
  each_row(bits & layer.painted[column], row => @tiles.prefetch(layer.slots[column][row]))
}
