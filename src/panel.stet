// One of the parts of the canvas that the fast painter paints on.
part proofs/panel, proofs/peeling

import masks
import cpu/simd512
import ./canvas { Brush, Color, to_byte }
import ./layers {
  Channel, Layer, PanelId, Pool, Region, RowIndex, Subject, Tile, channel, columns, each_row,
  panels, rows, tile_pixels, tile_width,
}
import ./marks { Marks, dabs_in, is_tame_paint }
import ./picture { Picture, height, width }
import ./rounding { Wet, blended, clearness_after, doubt_after, is_mild, most_doubt, peeled }
import ./definitions/dabs {
  Dab, Oval, blend, byte_at, channel_of, one_more_coat, oval_of, shade, shows,
}
import ./proofs/glaze {
  Spot, goes_over, lifted_is_glazed, misses_spot, no_doubt_is_missed, site_of, starts_wet,
  stays_wet,
}

// A pixel has some doubt, as `rounding` counts it, if it has had paint since it was last lifted.
type WetTile { paint: Tile, doubt: Channel }

// `xs` has the coordinates of the pixels in each column. Only the `touched` tiles can have doubt.
pub type Panel {
  pub readonly id: PanelId,
  xs: [Channel; columns],
  touched: Region = [0; columns],
  tiles: List<[WetTile; rows]>,
  is_clear: Bool = false,
  pub readonly beneath: ProofOnly<List<Dab>?> = proof_only(none),
} where tiles.size == columns
  claim has_all_paint(@touched, @tiles)
  claim if @is_clear {
    @beneath is none and tiles_show(@tiles, Bed { id: @id, beneath: none }, [])
  }
  claim every column in 0..columns {
    every k in 0..tile_pixels {
      identical(@xs[column][k], F32((column * panels + @id) * 8 + k % 8))
    }
  }

const zeros = [F32(0); tile_pixels]
const black = [zeros; 3]

// Its tiles are black until it's filled.
pub fn Panel.new(id: PanelId) -> Panel {
  claim result.id == id

  var xs = [zeros; columns]
  for column, edit x in xs {
    x = channel(k => F32(layers.left_edge(id, column) + k % tile_width))
  }

  Panel { id, xs, tiles: List.filled(columns, [fresh(black); rows]) }
}

// Makes it bare linen.
pub fn Panel.prime(edit self) {
  claim @shows([]), @beneath is some([])

  @fill(layers.bare_color, proof_only(some([])))
}

pub fn Panel.clear(edit self) {
  claim @shows([]), @beneath is none

  if not @is_clear { @fill(black, proof_only(none)) }
  @is_clear = true
}

simd fn Panel.fill(edit self, color: [Channel; 3], beneath: ProofOnly<List<Dab>?>) {
  proved require every column in 0..columns {
    every row in 0..rows { Bed { id: @id, beneath }.has_ground(color, column, row) }
  }

  claim @shows([]), identical(@beneath, beneath)

  simd512.enable()
  (@is_clear, @beneath) = (false, beneath)
  for edit column in @tiles { column[..].fill(fresh(color)) }

  prove every column in 0..columns {
    every row in 0..rows { fresh(color).shows(@bed(), column, row, []) }
  } by {
    fresh_shows_nothing(color, @bed(), column, row)
  }
}

inline fn fresh(color: [Channel; 3]) -> WetTile {
  WetTile { paint: Tile { color, clearness: [1.0; tile_pixels] }, doubt: zeros }
}

// The coordinates of the pixels in each row of tiles.
const ys = List.filled_by(rows, row => channel(k => F32(2 * row + k / tile_width)))

// The most that a stroke can cover each pixel. Add 1 to the index if the tile's upper row is
// outside the stroke's box, and 2 if its lower row is.
const ceilings =
  List.filled_by(4, outside => channel(k => F32(1 - (outside >> (k / tile_width)) % 2)))

// Paints the first `used` iterations of a batch, exactly as `Canvas.paint` would.
pub simd fn Panel.paint(edit self, strokes: [Marks], used: Size, under: ProofOnly<List<Dab>>) {
  require used <= marks.lanes
  proved require every mark in strokes { mark.are_for(@id) }
  claim if (old self).shows(under) { @shows(with_batch(under, strokes, used)) }

  simd512.enable()
  spec was_right = @shows(under)
  @is_clear = false
  var hits = lanes_on_panel(strokes, used)
  spec var next = 0
  while hits != 0 {
    invariant every k in 0..marks.lanes {
      if has_bit(hits, k) {
        next <= k < used
      } else {
        k < next or k >= used or is_off_panel(strokes, k)
      }
    }

    lane = masks.first_set_bit(hits)
    proof if was_right { skips_lanes(@tiles, @bed(), under, strokes, next, lane) }
    hits = u32(masks.clear_first_set_bit(hits))
    @paint_lane(strokes, lane, proof_only(with_batch(under, strokes, lane)))
    spec next = lane + 1
  }

  proof if was_right { skips_lanes(@tiles, @bed(), under, strokes, next, used) }
}

// Returns a bit for each lane that's in use, and has a stroke that reaches the panel.
inline fn lanes_on_panel(strokes: [Marks], used: Size) -> u32 {
  claim every k in 0..marks.lanes {
    if has_bit(result, k) { k < used } else { k >= used or is_off_panel(strokes, k) }
  }

  var hits: u32 = 0
  for mark in strokes {
    hits |= masks.bitmask_x32(k => (k < used) & (mark.first_column[k] < mark.end_column[k]))
  }

  hits
}

inline fn Panel.paint_lane(edit self, strokes: [Marks], lane: Size, under: ProofOnly<List<Dab>>) {
  proved require not @is_clear, lane < marks.lanes, every mark in strokes { mark.are_for(@id) }
  claim if (old self).shows(under) { @shows(under + dabs_in(strokes, lane)) }

  for at, mark in strokes {
    invariant if (old self).shows(under) { @shows(under + dabs_in(strokes[..at], lane)) }

    @paint_oval(mark, lane, proof_only(under + dabs_in(strokes[..at], lane)))
  }
}

inline fn Panel.paint_oval(edit self, mark: Marks, lane: Size, under: ProofOnly<List<Dab>>) {
  proved require not @is_clear, lane < marks.lanes, mark.are_for(@id)
  claim if (old self).shows(under) { @shows(under + [mark.dab(lane)]) }

  spec (was_right, dab) = (@shows(under), mark.dab(lane))
  proof if was_right { only_box_is_left(@tiles, @bed(), under, mark, lane) }
  prove mark.has_paint(lane, dab.brush) and mark.has_oval(lane, oval_of(dab), @id)

  (top, bottom) = (Int(mark.top[lane]), Int(mark.bottom[lane]))
  color = [mark.color[0][lane], mark.color[1][lane], mark.color[2][lane]]

  // The masks only change a box with no rows, and that has no columns either.
  from_top = u64.max_value() <<% ((top / 2) & 63)
  to_bottom = u64.max_value() >> (((height - bottom) / 2) & 63)

  for column in Int(mark.first_column[lane])..Int(mark.end_column[lane]) {
    invariant if was_right { is_painted_to(@tiles, @bed(), under, mark, lane, column, 0) }
    invariant has_all_paint(@touched, @tiles)

    @touched[column] |= from_top & to_bottom
    (u_of_x, v_of_x) = terms_of_x(mark, lane, @xs[column], proof_only(column * panels + @id))
    var outside = top % 2
    for row in top / 2..(bottom + 1) / 2 {
      invariant outside == if row == top / 2 { top % 2 } else { 0 }
      invariant if was_right {
        is_painted_to(@tiles, @bed(), under, mark, lane, column, row)
      }

      invariant has_all_paint(@touched, @tiles)

      cover = covers(
        mark,
        lane,
        u_of_x,
        v_of_x,
        proof_only(column * panels + @id),
        row,
        outside + 2 * Int(row == bottom / 2),
      )
      outside = 0

      spec was = @tiles[column][row]
      @tiles[column][row].blend(color, cover)
      proof if was_right {
        coats_tile(was, @tiles[column][row], @bed(), column, row, under, dab, cover)
      }
    }
  }
}

// Returns the parts of u and v that are the same all down a column.
inline fn terms_of_x(
  mark: Marks,
  lane: Size,
  xs: Channel,
  column: ProofOnly<Int>,
) -> (Channel, Channel) {
  proved require lane < marks.lanes, 0 <= column < columns * panels
  proved require mark.has_oval(lane, oval_of(mark.dab(lane)), column % panels)
  proved require every k in 0..tile_pixels { identical(xs[k], F32(column * 8 + k % 8)) }
  claim are_terms_of_x(result.0, result.1, oval_of(mark.dab(lane)), column)

  offset_x = channel(k => xs[k] - mark.x[lane])
  (channel(k => offset_x[k] * mark.u_per_x[lane]), channel(k => offset_x[k] * mark.v_per_x[lane]))
}

// Returns how much a stroke covers each pixel of a tile. `outside` is an index into `ceilings`.
inline fn covers(
  mark: Marks,
  lane: Size,
  u_of_x: Channel,
  v_of_x: Channel,
  column: ProofOnly<Int>,
  row: RowIndex,
  outside: Size,
) -> Channel {
  spec oval = oval_of(mark.dab(lane))
  proved require lane < marks.lanes, are_terms_of_x(u_of_x, v_of_x, oval, column)
  proved require mark.has_oval(lane, oval, column % panels),
    oval.top / 2 <= row < (oval.bottom + 1) / 2
  proved require outside == Int(2 * row < oval.top) + 2 * Int(2 * row + 1 >= oval.bottom)
  claim every k in 0..tile_pixels {
    identical(result[k], strength_in(oval, column, row, k) * mark.opacity[lane])
  }

  ceiling = ceilings[outside]
  prove every k in 0..tile_pixels { identical(ys[row][k], F32(2 * row + k / 8)) }
  prove every k in 0..tile_pixels {
    identical(ceiling[k], if oval.top <= 2 * row + k / 8 < oval.bottom { 1.0 } else { 0.0 })
  }

  channel(k => {
    offset_y = ys[row][k] - mark.y[lane]
    u = u_of_x[k] + offset_y * mark.u_per_y[lane]
    v = v_of_x[k] - offset_y * mark.v_per_y[lane]
    strength = (u * u + v * v).mul_add(-2.0, 2.0)
    positive = if strength > 0.0 { strength } else { 0.0 }
    (if positive < ceiling[k] { positive } else { ceiling[k] }) * mark.opacity[lane]
  })
}

// Fusing a color's multiply and add would round it differently from the plain canvas.
inline fn WetTile.blend(edit self, color: [F32; 3], cover: Channel) {
  claim @is_blend_of(old self, Color { red: color[0], green: color[1], blue: color[2] }, cover)

  @doubt = channel(k => doubt_after(@doubt[k], cover[k]))
  edit tile = @paint
  tile.clearness = channel(k => clearness_after(tile.clearness[k], cover[k]))
  for c in 0..3 {
    tile.color[c] = channel(k => tile.color[c][k] + (color[c] - tile.color[c][k]) * cover[k])
  }
}

// The colors that are under the wet paint of each tile. With none, they're black.
pub type Ground = List<[[Channel; 3]; rows]>

pub fn bare_ground() -> Ground {
  claim every id: PanelId { is_ground(result, id, some([])) }

  List.filled(columns, [layers.bare_color; rows])
}

// Returns the paint on a panel that was clear, and leaves the panel clear again.
pub fn Panel.lift(edit self, edit pool: Pool, subject: ProofOnly<Subject>) -> Layer {
  proved require @beneath is none, subject.panel == @id, @shows(subject.dabs)
  claim identical(result.subject, subject),
    result.is_whole(),
    pool.holds(result),
    pool.keeps(old pool, none)

  var ground = Ground()
  layer = @peel(edit pool, edit ground, subject)
  @is_clear = true
  layer
}

// The same for paint that went over a ground, which is taken out of the layer's colors. The paint
// stays on the panel too, and becomes the ground.
pub simd fn Panel.peel(
  edit self,
  edit pool: Pool,
  edit ground: Ground,
  subject: ProofOnly<Subject>,
) -> Layer {
  proved require is_ground(ground, @id, @beneath), subject.panel == @id, @shows(subject.dabs)
  claim identical(result.subject, subject),
    result.is_whole(),
    pool.holds(result),
    pool.keeps(old pool, none)
  claim identical(@beneath, raised(old @beneath, subject.dabs))
  claim is_ground(ground, @id, @beneath), @shows([])

  simd512.enable()
  spec bed = @bed()
  var layer = Layer(subject)
  proof only_touched_are_left(@tiles, ground, @touched, layer.painted, bed, subject.dabs)
  (@is_clear, @beneath) = (false, proof_only(raised(@beneath, subject.dabs)))
  for column in 0..columns {
    invariant is_peeled_but(@touched, @tiles, ground, layer.painted, bed, subject.dabs)
    invariant every done in 0..column { @touched[done] == 0 }

    while @touched[column] != 0 {
      invariant is_peeled_but(@touched, @tiles, ground, layer.painted, bed, subject.dabs)
      decreases @touched[column]

      row = masks.first_set_bit(@touched[column])
      edit tile = @tiles[column][row]
      spec under = color_at(ground, column, row)
      if tile.most_doubt() is some(doubt) {
        paint = tile.peeled(color_at(ground, column, row))
        proof peels_tile(tile, under, paint, doubt, bed, column, row, subject.dabs)
        pool.add(edit layer, column, row, paint, F32(doubt))
        if not ground.is_empty() { ground[column][row] = tile.paint.color }
        tile = fresh(color_at(ground, column, row))
      } else {
        proof skips_tile(tile, under, bed, column, row, subject.dabs)
      }

      @touched[column] = masks.clear_first_set_bit(@touched[column])
    }
  }

  layer
}

inline fn color_at(ground: Ground, column: Size, row: RowIndex) -> [Channel; 3] {
  if column < ground.size { ground[column][row] } else { black }
}

// Returns none if it has had no paint.
inline fn WetTile.most_doubt(self) -> i32? {
  claim if result is some(most) { @is_within(most) } else { not @has_paint() }

  if masks.bitmask_x16(k => @doubt[k] > 0.0) == 0 { return none }
  var most: i32 = 0
  for each in @doubt { most = max(most, i32(each.to_int_clamped(0, most_doubt))) }
  most
}

inline fn WetTile.peeled(self, ground: [Channel; 3]) -> Tile {
  claim @peels_to(result, ground)

  var color = ground
  for c in 0..3 {
    color[c] = channel(k => peeled(@paint.color[c][k], ground[c][k], @paint.clearness[k]))
  }

  Tile { color, clearness: @paint.clearness }
}

// A tile's red, green and blue, rounded to bytes.
pub type DryTile = [[u8; tile_pixels]; 3]
pub type DryPanel = List<[DryTile; rows]> where it.size == columns

pub simd fn Panel.dry(self, below: ProofOnly<List<Dab>>, dabs: ProofOnly<List<Dab>>) -> DryPanel {
  proved require @shows(dabs), @beneath is some(beneath) and identical(beneath, below)
  claim dry_shows(result, @id, below + dabs)

  simd512.enable()
  var dried = List.filled(columns, [[[u8(0); tile_pixels]; 3]; rows])
  for column, tiles in @tiles {
    invariant dry_shows(dried[..column], @id, below + dabs)

    for row, tile in tiles[..] {
      invariant every j in 0..row {
        dry_tile_shows(dried[column][j], column * panels + @id, j, below + dabs)
      }

      dried[column][row] = tile.dry()
      proof has_levels(tile, @bed(), column, row, below, dabs)
    }
  }

  dried
}

inline fn WetTile.dry(self) -> DryTile {
  claim every c in 0..3 {
    every k in 0..tile_pixels { result[c][k] == to_byte(@paint.color[c][k]) }
  }

  var bytes = [[u8(0); tile_pixels]; 3]
  for c in 0..3 {
    for k in 0..tile_pixels { bytes[c][k] = to_byte(@paint.color[c][k]) }
  }

  bytes
}

pub fn assemble(dried: [DryPanel], dabs: ProofOnly<List<Dab>> = untracked()) -> Picture {
  require dried.size == panels
  claim if every id in 0..panels { dry_shows(dried[id], id, dabs) } { shows(result, dabs) }

  var planes = List<u8>.filled(3 * width * height, 0)
  for id in 0..panels {
    invariant if every each in 0..panels { dry_shows(dried[each], each, dabs) } {
      every at in 0..planes.size {
        if column_at(at) % panels < id { planes[at] == byte_at(dabs, at) }
      }
    }

    place_panel(edit planes, dried[id], id, dabs)
  }

  Picture { planes }
}

fn place_panel(edit planes: [u8], dried: DryPanel, id: PanelId, dabs: ProofOnly<List<Dab>>) {
  require planes.size == 3 * width * height
  claim every at in 0..planes.size {
    if column_at(at) % panels != id {
      planes[at] == (old planes)[at]
    } else {
      not dry_shows(dried, id, dabs) or planes[at] == byte_at(dabs, at)
    }
  }

  for column, tiles in dried {
    for row, tile in tiles {
      invariant is_placed_to(planes, old planes, dried, id, column, row)

      place_tile(edit planes, tile, column * panels + id, row)
    }
  }

  prove every at in 0..planes.size {
    if column_at(at) % panels == id and dry_shows(dried, id, dabs) {
      planes[at] == byte_at(dabs, at)
    }
  } by {
    byte_is_right(dried[column_at(at) / panels][row_at(at)], at, dabs)
  }
}

inline fn place_tile(edit planes: [u8], tile: DryTile, column: Size, row: RowIndex) {
  proved require planes.size == 3 * width * height, column < columns * panels
  claim every at in 0..planes.size {
    planes[at]
      == if column_at(at) == column and row_at(at) == row {
        byte_in(tile, at)
      } else {
        (old planes)[at]
      }
  }

  for c in 0..3 {
    at = (c * height + 2 * row) * width + column * tile_width
    planes[at..at + tile_width].copy_from(tile[c][..tile_width])
    planes[at + width..at + width + tile_width].copy_from(tile[c][tile_width..])
  }
}

// A default for callers that make no claim about what's painted.
pub fn untracked() -> ProofOnly<List<Dab>> { proof_only([]) }
