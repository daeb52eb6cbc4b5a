// The range of each tile's damage, in one panel of a trial painting.
import cpu/simd512
import ./layers { Region, RowIndex, columns, rows, tile_pixels }
import ./stack { Score }
import ./definitions/dabs { Dab }
import ./proofs/glaze { no_distance, site_of, worst_tile }
import ./proofs/scene { Scene, agree_outside, swap_is_local }

// The damage that a cut adds is from `least` to `most`.
pub data Harm { least: Int, most: Int } where least <= most

pub spec fn Harm.holds(self, harm: Int) -> Bool { @least <= harm <= @most }

pub type Scores {
  least: [[i32; rows]; columns] = [[0; rows]; columns],
  most: [[i32; rows]; columns] = [[0; rows]; columns],
  pub readonly scored: Region,
  pub readonly scene: ProofOnly<Scene>,
}
  claim @scene.is_tame()

  // A tile that's scored is never out of date.
  claim every column in 0..columns {
    every row in 0..rows {
      if has_bit(@scored[column], row) {
        holds(@least[column][row], @most[column][row], @scene.damage(column, row))
      }
    }
  }

spec fn holds(least: i32, most: i32, damage: Int) -> Bool { Score { least, most }.holds(damage) }

pub spec fn Scores.is_full(self) -> Bool {
  every bits in @scored { bits == u64.max_value() }
}

pub fn Scores.undamaged(scene: ProofOnly<Scene>) -> Scores {
  proved require scene.is_tame(), identical(scene.original, scene.dabs(scene.stages.size))
  claim identical(result.scene, scene), result.is_full()

  prove every column in 0..columns {
    every row in 0..rows { scene.damage(column, row) == 0 }
  } by {
    no_distance(site_of(scene.panel, column, row), scene.original, tile_pixels)
  }

  Scores { scored: [u64.max_value(); columns], scene }
}

pub fn Scores.start_over(edit self, scene: ProofOnly<Scene>) {
  proved require scene.is_tame()
  claim identical(@scene, scene)

  (@scored, @scene) = ([0; columns], scene)
}

pub inline fn Scores.set(edit self, column: Size, row: RowIndex, score: Score) {
  proved require column < columns, score.holds(@scene.damage(column, row))
  claim identical(@scene, old @scene)

  (@least[column][row], @most[column][row]) = (score.least, score.most)
  @scored[column] |= u64(1) << row
}

// Drops the scores of the tiles that have changed, now that one stage has other dabs.
pub fn Scores.forget(edit self, changed: Region, at: Size, dabs: ProofOnly<List<Dab>>) {
  proved require @scene.can_swap(at, dabs, changed)
  claim identical(@scene, (old @scene).swapped(at, dabs))

  proof swap_is_local(@scene, at, dabs, changed)
  @scored = without(@scored, changed)
  @scene = proof_only(@scene.swapped(at, dabs))
}

inline fn without(region: Region, removed: Region) -> Region {
  claim every column in 0..columns {
    every row in 0..rows {
      has_bit(result[column], row)
        == (has_bit(region[column], row) and not has_bit(removed[column], row))
    }
  }

  var left = region
  for column in 0..columns { left[column] &= ~removed[column] }
  left
}

pub fn Scores.cover(self, region: Region) -> Bool {
  claim if result {
    every column in 0..columns {
      every row in 0..rows {
        has_bit(@scored[column], row) or not has_bit(region[column], row)
      }
    }
  }

  every column in 0..columns { region[column] & ~@scored[column] == 0 }
}

// Takes on the scores of a trial, which only differs in the tiles that it changed.
pub simd fn Scores.adopt(edit self, trial: Scores, changed: Region) {
  require trial.cover(changed)
  proved require @is_full(), agree_outside(changed, @scene, trial.scene)
  claim identical(@scene, trial.scene), @is_full()

  simd512.enable()
  copy_region(edit @least, trial.least, changed)
  copy_region(edit @most, trial.most, changed)
  @scene = trial.scene
}

inline fn copy_region(
  edit to: [[i32; rows]; columns],
  from: [[i32; rows]; columns],
  region: Region,
) {
  claim every i in 0..columns {
    every j in 0..rows {
      to[i][j] == if has_bit(region[i], j) { from[i][j] } else { (old to)[i][j] }
    }
  }

  for column in 0..columns {
    to[column] = select(region[column], from[column], to[column])
  }
}

inline fn select(bits: u64, set: [i32; rows], clear: [i32; rows]) -> [i32; rows] {
  claim every row in 0..rows {
    result[row] == if has_bit(bits, row) { set[row] } else { clear[row] }
  }

  var chosen = clear
  for row in 0..rows {
    chosen[row] = if bits & (u64(1) << row) != 0 { set[row] } else { clear[row] }
  }

  chosen
}

// Returns what this trial adds to the current damage. Outside `differing`, the two are the same.
pub simd fn Scores.harm(self, current: Scores, differing: Region) -> Harm {
  require @cover(differing)
  proved require current.is_full(), @scene.panel == current.scene.panel
  proved require agree_outside(differing, current.scene, @scene)
  claim result.holds(@scene.damage_in_rows(rows) - current.scene.damage_in_rows(rows))

  simd512.enable()
  var least = [i32(0); rows], most = [i32(0); rows]
  for column in 0..columns {
    invariant every row in 0..rows {
      added = @scene.damage_in_row(row, column) - current.scene.damage_in_row(row, column)
      -column * worst_tile <= least[row] <= added <= most[row] <= column * worst_tile
    }

    add_differences(edit least, @least[column], current.most[column], differing[column])
    add_differences(edit most, @most[column], current.least[column], differing[column])
  }

  var low: i32 = 0, high: i32 = 0
  for row in 0..rows {
    spec added = @scene.damage_in_rows(row) - current.scene.damage_in_rows(row)

    invariant -row * columns * worst_tile <= low <= added <= high <= row * columns * worst_tile

    (low, high) = (low +% least[row], high +% most[row])
  }

  Harm { least: low, most: high }
}

inline fn add_differences(edit sums: [i32; rows], a: [i32; rows], b: [i32; rows], bits: u64) {
  proved require every row in 0..rows {
    -columns * worst_tile <= sums[row] <= columns * worst_tile
      and if has_bit(bits, row) { 0 <= a[row] <= worst_tile and 0 <= b[row] <= worst_tile }
  }

  claim every row in 0..rows {
    sums[row] == (old sums)[row] + if has_bit(bits, row) { a[row] - b[row] } else { 0 }
  }

  for row in 0..rows {
    difference = a[row] -% b[row]
    sums[row] = sums[row] +% if bits & (u64(1) << row) != 0 { difference } else { 0 }
  }
}
