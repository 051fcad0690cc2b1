// Tells which texture some strokes make, as a finger would: by the ways that they run, and by how
// they meet. It knows nothing of how they were drawn.
import ./sheet { Stroke }
import ./textures { Texture }

type Slope = dot | level | upright | rising | falling

// Returns none if the strokes aren't all one texture, or are too few to make a pattern.
pub fn texture_of(strokes: [Stroke]) -> Texture? {
  if strokes.size < 3 { return none }
  match Slope.all.filter(slope => strokes.any(stroke => slope_of(stroke) == slope)) {
    [:dot] => :dots
    [:level] => :level_lines
    [:upright] => :upright_lines
    [:rising] => :slanting_lines
    [:rising, :falling] => :zigzags
    [:level, :upright] if strokes.all(stroke => crossings(stroke, strokes) == 1) => :crosses
    [:level, :upright] if strokes.all(stroke => crossings(stroke, strokes) >= 2) => :grid
    else => none
  }
}

fn slope_of(stroke: Stroke) -> Slope {
  (from, to) = (stroke.path.from, stroke.path.to)
  if from == to { return :dot }
  if from.y == to.y { return :level }
  if from.x == to.x { return :upright }
  if (from.x < to.x) == (from.y > to.y) { :rising } else { :falling }
}

fn crossings(stroke: Stroke, strokes: [Stroke]) -> Int {
  strokes.count(other => other != stroke and other.path.meets(stroke.path))
}
