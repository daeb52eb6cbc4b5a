// Measures trial paintings without painting each from the start. Each stage is painted once for
// each count that's tried, on a clear layer, and a trial is a stack of those layers. After a cut,
// only the tiles that it touched are measured again.
//
// Stacking rounds its numbers differently from painting stroke by stroke, so a color that's nearly
// halfway between two bytes could be either. A measurement is therefore a range, which always holds
// the true answer, and is nearly always narrow enough to choose by.
import parallel
import ./marks { WildPaint }
import ./painter { Painter, on_each }
import ./panel
import ./picture { Picture }
import ./program { Change, Plan }
import ./sheaf { Harm, Sheaf, most_stages }

const any_harm = Harm { least: -picture.worst_damage, most: picture.worst_damage }

pub type Drafts =
  | layered(List<Sheaf>)  // a sheaf for each panel
  | plain(Picture)        // just the portrait, if the program can't be measured in layers

// Paints the full portrait, and the drafts for the first changes that will be weighed. Doing both
// in one job keeps the cores from waiting for each other, and falling asleep.
pub fn Drafts.new(edit painter: Painter, changes: [Change]) -> Drafts {
  proved require painter.is_in_order()
  claim painter.is_in_order(), identical(painter.program, old painter.program)

  split = painter.stages else return without_layers(edit painter)
  if split.size > most_stages { return without_layers(edit painter) }

  plan = painter.program.full_plan()
  sheaves = on_each(edit painter.easels, (edit easel) => {
    var started = Sheaf(edit easel, split)
    _ = started.weigh(edit easel, split, plan, changes)
    started
  }) catch WildPaint(_) {
    return without_layers(edit painter)
  }

  :layered(sheaves)
}

fn without_layers(edit painter: Painter) -> Drafts {
  proved require painter.is_in_order()
  claim painter.is_in_order(), identical(painter.program, old painter.program)

  :plain(painter.picture(painter.program.full_plan()))
}

pub fn Drafts.portrait(self) -> Picture {
  match self {
    :layered(sheaves) => panel.assemble(sheaves.map(sheaf => sheaf.portrait))
    :plain(picture) => picture
  }
}

// Returns the harm that each change would do to the plan, which is any harm if there are no layers.
// A loop may have two changes. The first plan is the full one, and each later one is the last with
// one of its changes made.
pub fn Drafts.weigh(edit self, edit painter: Painter, plan: Plan, changes: [Change]) -> List<Harm> {
  proved require painter.is_in_order()
  claim painter.is_in_order(), identical(painter.program, old painter.program)
  claim result.size == changes.size

  if edit self is :layered(sheaves) {
    if weigh_panels(edit sheaves, edit painter, plan, changes) is some(harms) { return harms }
    self = :plain(@portrait())
  }

  List.filled(changes.size, any_harm)
}

fn weigh_panels(
  edit sheaves: [Sheaf],
  edit painter: Painter,
  plan: Plan,
  changes: [Change],
) -> List<Harm>? {
  proved require painter.is_in_order()
  claim painter.is_in_order(), identical(painter.program, old painter.program)

  split = try painter.stages
  var harms = List.filled(sheaves.size, List<Harm>())
  edit easels = painter.easels[..]
  parallel.each_index(sheaves.size, id => {
    harms[id] = sheaves[id].weigh(edit easels[id], split, plan, changes)
  }) catch WildPaint(_) {
    return none
  }

  List.filled_by(changes.size, at => Harm {
    least: harms.sum(part => part[at].least),
    most: harms.sum(part => part[at].most),
  })
}
