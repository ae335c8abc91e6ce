// A school is the line of scribes who hand a script down along one branch of the family.
import json { Json }

pub table Tool | label: Str | surface: Str | can_curve: Bool | effect: Str {
  chisel       | "Chisel"   | "stone"      | false           | "Curves break into straight cuts, squared up."
  knife        | "Knife"    | "wood"       | false           | "Level cuts would split the grain, so they tilt."
  stylus       | "Stylus"   | "clay"       | false           | "Each line is pressed in as a wedge."
  quill        | "Quill"    | "vellum"     | true            | "Letters stand upright, in thick lines and thin."
  brush        | "Brush"    | "paper"      | true            | "Corners soften, and strokes lean and run together."
  needle       | "Needle"   | "palm leaf"  | true            | "Straight lines would tear the leaf, so they bend."
}

pub Tool is Json

pub table Habit | label: Str {
  plain         | "No special habit"
  headline      | "Hang letters from a line"
  baseline      | "Link letters along the foot"
  loops         | "Begin letters with a loop"
  tails         | "End letters with a tail"
  sideways      | "Turn letters on their side"
  leftward      | "Write from right to left"
}

pub Habit is Json

pub const max_generations = 20

pub type Haste = Int where 0 <= it <= 100
pub type Generations = Int where 1 <= it <= max_generations

// `seed` decides which slips these scribes happen to make.
pub data School is Json {
  tool: Tool,
  habit: Habit,
  haste: Haste,
  generations: Generations,
  seed: u32,
}

// Haste, from 0 to 1.
pub fn School.hurry(self) -> F64 { F64(@haste) / 100.0 }
