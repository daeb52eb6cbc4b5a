// Layers of paint, which are kept in tiles of 8 by 2 pixels, so that a channel fills one vector.
import masks
import ./canvas { linen }
import ./picture { height, width }
import ./definitions/dabs { Dab }
import ./proofs/glaze { missed_is_clear, site_of }

pub const tile_width = 8
pub const tile_pixels = 2 * tile_width
pub const rows = height / 2

// The canvas's columns of tiles are dealt in turn to this many panels, which are painted in
// parallel. So the panels get about the same work, wherever it is. A layer covers one panel.
pub const panels = 4
pub const columns = width / tile_width / panels
pub type PanelId = Int where 0 <= it < panels

// Returns the x of the leftmost pixels in one of a panel's columns.
pub fn left_edge(panel: PanelId, column: Size) -> Int { (column * panels + panel) * tile_width }

// A tile's place down a column, and a pixel's place in a tile.
pub type RowIndex = Int where 0 <= it < rows
pub type PixelIndex = Int where 0 <= it < tile_pixels
pub type Channel = [F32; tile_pixels]

pub inline fn channel(value: fn(PixelIndex) -> F32) -> Channel {
  var values = [F32(0); tile_pixels]
  for k in 0..tile_pixels { values[k] = value(k) }
  values
}

// Over a pixel whose color is c, a tile gives `color + clearness * c`.
pub data Tile { color: [Channel; 3], clearness: Channel }

pub const clear_tile = Tile { color: [[0.0; tile_pixels]; 3], clearness: [1.0; tile_pixels] }

pub const bare_color = [
  [linen.red; tile_pixels],
  [linen.green; tile_pixels],
  [linen.blue; tile_pixels],
]

// A set of tiles, as a bit for each row of each column.
pub type Region = [u64; columns]

pub inline fn each_row(bits: u64, visit: fn(RowIndex)) {
  var left = bits
  while left != 0 {
    visit(masks.first_set_bit(left))
    left = masks.clear_first_set_bit(left)
  }
}

// A position in a Pool. The first holds a clear tile, which stands for any that has no paint.
type Slot = u16

// What a layer is of. Its name tells its tiles from those of the pool's other layers.
pub spec data Subject { name: Int, panel: Int, dabs: List<Dab> }

pub type Layer {
  pub readonly painted: Region = [0; columns],
  slots: [[Slot; rows]; columns] = [[0; rows]; columns],
  pub readonly subject: ProofOnly<Subject>,
}

pub fn Layer.new(subject: ProofOnly<Subject>) -> Layer {
  claim identical(result.subject, subject), every pool: Pool { pool.holds(result) }

  Layer { subject }
}

// It has a tile wherever its dabs leave paint.
pub spec fn Layer.is_whole(self) -> Bool {
  opaque
  every column in 0..columns {
    every row in 0..rows {
      has_bit(@painted[column], row)
        or site_of(@subject.panel, column, row).is_missed(@subject.dabs)
    }
  }
}

spec data Owner { name: Int, column: Int, row: Int }

// The tiles of one panel's layers. A tile's doubt is the most that any of its pixels has.
pub type Pool {
  tiles: List<Tile>,
  doubts: List<F32>,
  unused: List<Slot> = [],
  owners: ProofOnly<List<Owner?>>,
}
  claim @tiles.size > 0
    and @tiles.size == @doubts.size == @owners.size
    and identical(@tiles[0], clear_tile)
    and identical(@doubts[0], 0.0)
  claim are_free(@unused, @owners)

spec fn are_free(slots: [Slot], owners: [Owner?]) -> Bool {
  every at, slot in slots {
    0 < slot < owners.size
      and owners[slot] is none
      and every earlier in 0..at { slots[earlier] != slot }
  }
}

// Each of the layer's tiles is its own, and stands for its dabs.
pub spec fn Pool.holds(self, layer: Layer) -> Bool {
  opaque
  every column in 0..columns {
    every row in 0..rows {
      slot = layer.slots[column][row]
      if has_bit(layer.painted[column], row) {
        0 < slot < @tiles.size
          and @owners[slot] == Owner { name: layer.subject.name, column, row }
          and site_of(layer.subject.panel, column, row)
            .is_glazed(@tiles[slot], @doubts[slot], layer.subject.dabs)
      } else {
        slot == 0
      }
    }
  }
}

// It holds all the layers that it did, but for one that was erased.
pub spec fn Pool.keeps(self, was: Pool, erased: Int?) -> Bool {
  every layer: Layer {
    if was.holds(layer) and erased != layer.subject.name { @holds(layer) }
  }
}

pub proof fn tile_is_glazed(pool: Pool, layer: Layer, column: Size, row: RowIndex) {
  require pool.holds(layer), layer.is_whole(), column < columns
  claim site_of(layer.subject.panel, column, row)
    .is_glazed(pool.tile(layer, column, row), pool.doubt(layer, column, row), layer.subject.dabs)

  if not has_bit(layer.painted[column], row) {
    missed_is_clear(site_of(layer.subject.panel, column, row), layer.subject.dabs)
  }
}

// A pool can grow past this, but growing touches more memory, and a cat needs about half of it.
const first_capacity = 4000

pub fn Pool.new() -> Pool {
  var tiles: List<Tile> = [clear_tile], doubts: List<F32> = [0.0]
  tiles.reserve(first_capacity)
  doubts.reserve(first_capacity)
  Pool { tiles, doubts, owners: proof_only([none]) }
}

// Gives the layer a tile where it had none.
pub inline fn Pool.add(
  edit self,
  edit layer: Layer,
  column: Size,
  row: RowIndex,
  tile: Tile,
  doubt: F32,
) {
  proved require column < columns, @holds(layer)
  proved require site_of(layer.subject.panel, column, row)
    .is_glazed(tile, doubt, layer.subject.dabs)
  claim @holds(layer), @keeps(old self, none), identical(layer.subject, old layer.subject)
  claim every i in 0..columns {
    every j in 0..rows {
      has_bit(layer.painted[i], j)
        == (has_bit(old layer.painted[i], j) or (i == column and j == row))
    }
  }

  spec owner = Owner { name: layer.subject.name, column, row }
  layer.painted[column] |= u64(1) << row
  if @unused.pop() is some(slot) {
    layer.slots[column][row] = slot
    (@tiles[slot], @doubts[slot]) = (tile, doubt)
    @owners = proof_only(@owners.with_item_at(slot, some(owner)))
  } else {
    layer.slots[column][row] = Slot(@tiles.size)
    @tiles.push(tile)
    @doubts.push(doubt)
    @owners = proof_only(@owners + [some(owner)])
  }
}

// Makes the layer clear, so that its tiles can be used again.
pub fn Pool.erase(edit self, edit layer: Layer) {
  proved require @holds(layer)
  claim @holds(layer),
    @keeps(old self, layer.subject.name),
    identical(layer.subject, old layer.subject)

  // They're freed from last to first, so that the next layer gets them in the same order, which is
  // quicker to read.
  var left = copy layer.painted
  for column in reverse 0..columns {
    invariant are_free(@unused, @owners), layer.is_freed_but(left, @owners, old @owners)

    while left[column] != 0 {
      decreases left[column]

      row = 63 - left[column].leading_zeros()
      left[column] &= ~(u64(1) << row)
      @unused.push(layer.slots[column][row])
      @owners = proof_only(@owners.with_item_at(layer.slots[column][row], none))
    }
  }

  layer = Layer(layer.subject)
}

spec fn Layer.is_freed_but(self, left: Region, owners: [Owner?], were: [Owner?]) -> Bool {
  owners.size == were.size
    and (every slot, owner in were {
      if owner is some(other) and other.name != @subject.name { owners[slot] == owner }
    })
    and every column in 0..columns {
      every row in 0..rows {
        slot = @slots[column][row]
        if has_bit(left[column], row) {
          0 < slot < owners.size and owners[slot] == Owner { name: @subject.name, column, row }
        }
      }
    }
}

pub inline fn Pool.tile(self, layer: Layer, column: Size, row: RowIndex) -> edit Tile {
  @tiles[layer.slots[column][row]]
}

pub inline fn Pool.doubt(self, layer: Layer, column: Size, row: RowIndex) -> F32 {
  @doubts[layer.slots[column][row]]
}

pub inline fn Pool.prefetch(self, layer: Layer, column: Size, bits: u64) {
  each_row(bits & layer.painted[column], row => @tiles.prefetch(layer.slots[column][row]))
}
