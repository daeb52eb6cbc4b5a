// The words that go under a picture.
import ./fees { Fee }
import ./order { Piece }
import ./picture { Damage }
import ./program { Program }
import ./sitting { Sitting }

pub fn words(title: Str, program: Program, piece: Piece, is_itemized: Bool) -> Text {
  var lines: List<Text> = [caption(title, piece.fee, program, piece.sitting)]
  if piece.limit is some(limit) {
    lines.push("This is the cheapest cat within {limit}% damage.")
  }

  if is_itemized { lines.push(itemize(program, piece.sitting)) }
  lines.join("\n")
}

fn caption(title: Str, fee: Fee, program: Program, sitting: Sitting) -> Text {
  full = program.price(program.full_plan())
  ran = sitting.painting.executed
  offer = "{title}, for ${fee} (full price ${fees.cost(full)})"
  if ran == full {
    return "{offer}\nPaid in full: all {full.with_commas()} instructions."
  }

  damage = damage_text(sitting.damage)
  trials = sitting.trial_count.with_noun("trial painting", "trial paintings")
  "{offer}\n{ran.with_commas()} of {full.with_commas()} instructions, {damage} damage, {trials}."
}

fn damage_text(damage: Damage) -> Text {
  // However slight the damage, it isn't called none.
  claim if damage > 0 { result != "0.0%" }

  rounded = "{picture.damage_percent(damage).to_fixed(1)}%"
  if damage > 0 and rounded == "0.0%" { "under 0.1%" } else { rounded }
}

// Returns a line for each loop, with the iterations that were run.
fn itemize(program: Program, sitting: Sitting) -> Text {
  var lines = List<Text>()
  for id, each in program.loops {
    kept = sitting.plan.kept[id]
    filled = (kept * bar_width).ceil_div(each.count)
    bar = "#".repeat(filled) + ".".repeat(bar_width - filled)
    lines.push(
      "{each.name.pad_end(9)} {bar} {kept.with_commas().pad_start(6)} of {each.count.with_commas()}"
    )
  }

  lines.join("\n")
}

const bar_width = 20

pub fn refusal(fee: Fee, program: Program) -> Text {
  cheapest = fees.cost(program.price(program.cheapest_plan()))
  "${fee} is declined, as the cheapest sketch costs ${cheapest}"
}
