// Measures trial paintings without painting each from the start. Each stage is painted once for
// each count that's tried, on a clear layer, and a trial is a stack of those layers. After a cut,
// only the tiles that it touched are measured again.
//
// Stacking rounds its numbers differently from painting stroke by stroke, so a color that's nearly
// halfway between two bytes could be either. A measurement is therefore a range, which always holds
// the true answer, and is nearly always narrow enough to choose by.
import parallel
import ./layers
import ./marks { WildPaint }
import ./painter { Easel, Painter }
import ./panel { dry_shows }
import ./picture { Picture }
import ./program { Change, Plan, Program }
import ./scores { Harm }
import ./sheaf { Sheaf, are_panel_harms }
import ./stages { Stage, are_within, dabs_of, most_stages }
import ./definitions/meaning { all_dabs, harm_of, is_painting }
import ./proofs/tiling { panels_add_up }

const any_harm = Harm { least: -picture.worst_damage, most: picture.worst_damage }

pub type Drafts =
  | layered(List<Sheaf>)  // a sheaf for each panel
  | plain(Picture)        // just the portrait, if the program can't be measured in layers

pub spec fn Drafts.are_of(self, painter: Painter) -> Bool {
  program = painter.program
  match self {
    :layered(sheaves) => painter.stages is some(split) and are_sheaves_of(sheaves, program, split)
    :plain(picture) => is_painting(picture, program, program.full_plan())
  }
}

spec fn are_sheaves_of(sheaves: [Sheaf], program: Program, split: [Stage]) -> Bool {
  sheaves.size == layers.panels and every id, each in sheaves {
    each.is_of(split, id, all_dabs(program, program.full_plan()))
  }
}

// Paints the full portrait, and the drafts for the first changes that will be weighed. Doing both
// in one job keeps the cores from waiting for each other, and falling asleep.
pub fn Drafts.new(edit painter: Painter, changes: [Change]) -> Drafts {
  proved require painter.is_in_order()
  claim painter.is_in_order(), identical(painter.program, old painter.program)
  claim result.are_of(painter)

  split = painter.stages else return without_layers(edit painter)
  if split.size > most_stages { return without_layers(edit painter) }

  plan = painter.program.full_plan()
  var started = List<Sheaf?>.filled(layers.panels, none)
  edit easels = painter.easels[..]
  parallel.each_index(layers.panels, id => {
    invariant every each in 0..layers.panels { easels[each].panel.id == each }
    invariant every done in 0..id {
      if started[done] is some(each) { each.is_of(split, done, dabs_of(split, plan)) }
    }

    started[id] = start_sheaf(edit easels[id], split, plan, changes) catch _ { none }
  })

  var sheaves = List<Sheaf>()
  for id, each in take started {
    invariant sheaves.size == id
      and every done in 0..id { sheaves[done].is_of(split, done, dabs_of(split, plan)) }

    sheaves.push(each else return without_layers(edit painter))
  }

  :layered(sheaves)
}

fn start_sheaf(edit easel: Easel, split: [Stage], full: Plan, changes: [Change]) -> Sheaf {
  proved require are_within(split, full.kept.size), split.size <= most_stages
  claim if succeeds { result.is_of(split, easel.panel.id, dabs_of(split, full)) }

  claim easel.panel.id == old easel.panel.id

  var started = Sheaf(edit easel, split, full)
  _ = started.weigh(edit easel, split, full, changes)
  started
}

fn without_layers(edit painter: Painter) -> Drafts {
  proved require painter.is_in_order()
  claim painter.is_in_order(), identical(painter.program, old painter.program)
  claim result.are_of(painter)

  :plain(painter.picture(painter.program.full_plan()))
}

pub fn Drafts.portrait(self, painter: Painter) -> Picture {
  spec program = painter.program
  claim if @are_of(painter) { is_painting(result, program, program.full_plan()) }

  match self {
    :layered(sheaves) => panel.assemble(
      sheaves.map(sheaf => sheaf.portrait),
      proof_only(all_dabs(program, program.full_plan())),
    )
    :plain(picture) => picture
  }
}

pub spec fn ranges_hold(program: Program, plan: Plan, changes: [Change], harms: [Harm]) -> Bool {
  harms.size == changes.size
    and every at, change in changes { harms[at].holds(harm_of(program, plan, change)) }
}

// Returns the harm that each change would do to the plan, which is any harm if there are no layers.
// A loop may have up to `sheaf.most_drafts` changes. The first plan is the full one, and each later
// one is the last with one of its changes made.
pub fn Drafts.weigh(edit self, edit painter: Painter, plan: Plan, changes: [Change]) -> List<Harm> {
  proved require painter.is_in_order(), @are_of(painter)
  proved require plan.kept.size == painter.program.loops.size
  claim painter.is_in_order(), identical(painter.program, old painter.program)
  claim @are_of(painter)
  claim ranges_hold(painter.program, plan, changes, result)

  if edit self is :layered(sheaves) {
    if weigh_panels(edit sheaves, edit painter, plan, changes) is some(harms) { return harms }
    self = :plain(@portrait(painter))
  }

  List.filled(changes.size, any_harm)
}

fn weigh_panels(
  edit sheaves: [Sheaf],
  edit painter: Painter,
  plan: Plan,
  changes: [Change],
) -> List<Harm>? {
  proved require painter.stages is some(stages) and are_sheaves_of(sheaves, painter.program, stages)
  proved require painter.is_in_order(), plan.kept.size == painter.program.loops.size
  claim if result is some(harms) { ranges_hold(painter.program, plan, changes, harms) }
  claim painter.stages is some(stages) and are_sheaves_of(sheaves, painter.program, stages)
  claim painter.is_in_order(), identical(painter.program, old painter.program)

  split = try painter.stages
  spec program = painter.program
  spec original = all_dabs(program, program.full_plan())
  var parts = List<List<Harm>?>.filled(layers.panels, none)
  edit easels = painter.easels[..]
  parallel.each_index(layers.panels, id => {
    invariant every each in 0..layers.panels { easels[each].panel.id == each }
    invariant are_sheaves_of(sheaves, program, split)
    invariant every done in 0..id {
      if parts[done] is some(part) { are_panel_harms(part, done, original, split, plan, changes) }
    }

    parts[id] = sheaves[id].weigh(edit easels[id], split, plan, changes) catch _ { none }
  })

  [some(a), some(b), some(c), some(d)] = parts else return none
  prove every at, change in changes {
    a[at].least + b[at].least + c[at].least + d[at].least
      <= harm_of(program, plan, change)
      <= a[at].most + b[at].most + c[at].most + d[at].most
  } by {
    prove change.loop_id < plan.kept.size
    prove identical(dabs_of(split, plan.after(change)), all_dabs(program, plan.after(change)))

    // The damage is the sum of the panels', both before the change and after it.
    panels_add_up(original, dabs_of(split, plan))
    panels_add_up(original, dabs_of(split, plan.after(change)))
  }

  List.filled_by(changes.size, at => Harm {
    least: a[at].least + b[at].least + c[at].least + d[at].least,
    most: a[at].most + b[at].most + c[at].most + d[at].most,
  })
}
