// One panel of a trial painting, as the strokes of each stage. This is a step in the proofs.
import ../layers { PanelId, Region, columns, rows, tile_pixels }
import ../stages { most_stages }
import ../definitions/dabs { Dab }
import ./glaze { Site, alike_are_as_far, missed_is_alike, site_of, stay_alike }
import ./tiling { in_row, in_rows }

pub spec data Scene { panel: PanelId, original: List<Dab>, stages: List<List<Dab>> }

// The strokes of the first `n` stages.
pub spec fn Scene.dabs(self, n: Int) -> [Dab] {
  if 0 < n <= @stages.size { @dabs(n - 1) + @stages[n - 1] } else { [] }
}

pub spec fn Scene.swapped(self, at: Int, dabs: [Dab]) -> Scene {
  if not (0 <= at < @stages.size) { return self }
  Scene { panel: @panel, original: @original, stages: @stages.with_item_at(at, dabs) }
}

pub spec fn Scene.damage(self, column: Int, row: Int) -> Int {
  site_of(@panel, column, row).distance(@original, @dabs(@stages.size))
}

pub spec fn Scene.damage_in_row(self, row: Int, n: Int) -> Int {
  in_row(@original, @dabs(@stages.size), @panel, row, n)
}

pub spec fn Scene.damage_in_rows(self, n: Int) -> Int {
  in_rows(@original, @dabs(@stages.size), @panel, n)
}

pub spec fn Scene.is_tame(self) -> Bool {
  every dabs in @stages { is_tame_on(@panel, dabs) }
}

pub spec fn is_tame_on(panel: Int, dabs: [Dab]) -> Bool {
  opaque
  every column in 0..columns {
    every row in 0..rows { site_of(panel, column, row).is_tame(dabs) }
  }
}

// Neither a stage nor the dabs that would replace it leave paint outside the region.
pub spec fn Scene.can_swap(self, at: Int, dabs: [Dab], region: Region) -> Bool {
  0 <= at < @stages.size
    and is_tame_on(@panel, dabs)
    and is_inside(region, @panel, dabs)
    and is_inside(region, @panel, @stages[at])
}

pub spec fn is_inside(region: Region, panel: Int, dabs: [Dab]) -> Bool {
  opaque
  every column in 0..columns {
    every row in 0..rows {
      has_bit(region[column], row) or site_of(panel, column, row).is_missed(dabs)
    }
  }
}

pub spec fn agree_outside(region: Region, a: Scene, b: Scene) -> Bool {
  every column in 0..columns {
    every row in 0..rows {
      has_bit(region[column], row) or a.damage(column, row) == b.damage(column, row)
    }
  }
}

pub proof fn swap_is_local(scene: Scene, at: Int, dabs: [Dab], region: Region) {
  require scene.is_tame(), scene.can_swap(at, dabs, region)

  spec (next, n) = (scene.swapped(at, dabs), scene.stages.size)
  claim agree_outside(region, scene, next)

  prove every column in 0..columns {
    every row in 0..rows {
      if not has_bit(region[column], row) { scene.damage(column, row) == next.damage(column, row) }
    }
  } by {
    swap_is_unseen(scene, at, dabs, column, row, n)
    alike_are_as_far(
      site_of(scene.panel, column, row),
      scene.original,
      scene.dabs(n),
      next.dabs(n),
      tile_pixels,
    )
  }
}

proof fn swap_is_unseen(scene: Scene, at: Int, dabs: [Dab], column: Int, row: Int, n: Int) {
  spec (site, next) = (site_of(scene.panel, column, row), scene.swapped(at, dabs))

  require 0 <= column < columns,
    0 <= row < rows,
    0 <= at < scene.stages.size,
    0 <= n <= scene.stages.size
  require scene.is_tame(), site.is_missed(dabs), site.is_missed(scene.stages[at])

  claim site.are_alike(scene.dabs(n), next.dabs(n))

  if n == 0 { return }
  swap_is_unseen(scene, at, dabs, column, row, n - 1)
  if n - 1 == at {
    missed_is_alike(site, scene.dabs(at), next.dabs(at), dabs)
  } else {
    stay_alike(site, scene.dabs(n - 1), next.dabs(n - 1), scene.stages[n - 1])
  }
}

pub proof fn same_below(scene: Scene, at: Int, dabs: [Dab], n: Int) {
  require 0 <= n <= at < scene.stages.size
  claim identical(scene.swapped(at, dabs).dabs(n), scene.dabs(n))

  if n > 0 { same_below(scene, at, dabs, n - 1) }
}

// The bits are stages from `next` on, and the others from there on miss the site.
pub spec fn Scene.are_left(self, site: Site, bits: u64, next: Int) -> Bool {
  0 <= next <= @stages.size <= most_stages and every at in 0..64 {
    if has_bit(bits, at) {
      next <= at < @stages.size
    } else {
      not (next <= at < @stages.size) or site.is_missed(@stages[at])
    }
  }
}

pub proof fn skips_stages(scene: Scene, site: Site, stacked: [Dab], from: Int, to: Int) {
  require 0 <= from <= to <= scene.stages.size, site.are_alike(stacked, scene.dabs(from))
  require every at in from..to { site.is_missed(scene.stages[at]) }
  claim site.are_alike(stacked, scene.dabs(to))

  if from == to { return }
  skips_stages(scene, site, stacked, from, to - 1)
  missed_is_alike(site, stacked, scene.dabs(to - 1), scene.stages[to - 1])
}
