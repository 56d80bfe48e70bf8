// The measurements and colors of a drawn loaf. The middle of its cut face's foot is at (0, 0), and
// up is negative, as it is in SVG.
import random
import ../loaf { Loaf }
import ../recipe { Recipe, Way }

// `dough` is how high the dough stands in a vessel, and `taper` how much narrower its foot is.
data Mold { width: F64, dough: F64, depth: F64, taper: F64 = 0.0, is_round: Bool = false }

table mold_of(vessel: Way) -> Mold {
  :coffee_can => Mold { width: 112.0, dough: 76.0, depth: 56.0, is_round: true }
  :loaf_pan   => Mold { width: 110.0, dough: 58.0, depth: 132.0, taper: 9.0 }
  :carton     => Mold { width: 92.0, dough: 62.0, depth: 150.0 }
  else        => Mold { width: 176.0, dough: 56.0, depth: 88.0, taper: 7.0, is_round: true }
}

// `dome` is how much of the height is in the top's curve. It's negative if the top has sunk.
pub data Shape { mold: Mold, height: F64, dome: F64 }

pub fn shape_of(recipe: Recipe, loaf: Loaf) -> Shape {
  mold = mold_of(recipe.vessel)
  rise = F64(loaf.rise)
  room = if recipe.vessel == :loaf_pan { 0.4 } else { 0.16 }
  Shape {
    mold,
    height: mold.dough * (1.0 + rise / 100.0),
    dome: if loaf.is_raw { -9.0 } else { 3.0 + rise * room },
  }
}

pub fn Shape.width(self) -> F64 { @mold.width }
pub fn Shape.dough(self) -> F64 { @mold.dough }
fn Shape.shoulder(self) -> F64 { @height - max(@dome, 0.0) }

// The outline of a cut through the loaf. A round loaf's cuts get narrower toward the back.
pub fn Shape.outline(self, narrowing: F64 = 1.0) -> Text {
  top = @mold.width / 2.0 * narrowing
  foot = max(top - @mold.taper, 3.0)

  // A cubic curve gets three quarters of the way to its control points.
  peak = -(@shoulder() + @dome * narrowing * 4.0 / 3.0)
  bend = if @dome < 0.0 { top * 0.3 } else { top }
  "M{n(3.0 - foot)} 0 Q{n(-foot)} 0 {n(-foot)} -5 L{n(-top)} {n(-@shoulder())} "
    + "C{n(-bend)} {n(peak)} {n(bend)} {n(peak)} {n(top)} {n(-@shoulder())} "
    + "L{n(foot)} -5 Q{n(foot)} 0 {n(foot - 3.0)} 0Z"
}

fn n(length: F64) -> Text { length.to_fixed(1) }

pub data Cut { x: F64, y: F64, outline: Text }

// The body is drawn as many cuts, from the back to the front, each up and to the right of the next.
pub fn Shape.cuts(self) -> List<Cut> {
  count = 48
  List.filled_by(count, i => {
    along = F64(count - i) / F64(count + 1)
    narrowing = if @mold.is_round { (1.0 - along * along).sqrt() } else { 1.0 }
    depth = along * @mold.depth
    Cut { x: depth * 0.62, y: depth * -0.3, outline: @outline(narrowing) }
  })
}

pub data Speck { x: F64, y: F64, size: F64, turn: Int }

// Scatters specks over the cut face. The seed keeps them still from one drawing to the next.
pub fn Shape.specks(self, count: Int, largest: F64, seed: u64) -> List<Speck> {
  var rng = random.new(seed), specks = List<Speck>()
  width = @mold.width - 2.0 * @mold.taper - 18.0
  height = @height - @dome.abs() * 0.6 - 16.0
  for _ in 0..count {
    (x, y) = ((rng.float() - 0.5) * width, -8.0 - rng.float() * height)
    specks.push(Speck {
      x,
      y,
      size: largest * (0.35 + 0.65 * rng.float() * rng.float()),
      turn: rng.below(90) - 45,
    })
  }

  specks
}

// The more a loaf has risen, the larger its holes are.
pub fn hole_size(loaf: Loaf) -> F64 { 0.9 + F64(loaf.rise) / 24.0 }

// The pieces of an ingredient that show in the crumb.
pub data Bits { way: Way, color: Literal, count: Int, size: F64, flatness: F64 }

const all_bits: List<Bits> = [
  Bits { way: :moss, color: "#8a9660", count: 46, size: 3.4, flatness: 0.3 },
  Bits { way: :potato, color: "#e2cfa0", count: 16, size: 4.0, flatness: 0.8 },
  Bits { way: :carrot, color: "#e4560e", count: 32, size: 7.0, flatness: 0.24 },
  Bits { way: :dates, color: "#4a1d0c", count: 11, size: 10.0, flatness: 0.55 },
  Bits { way: :banana, color: "#2e2018", count: 50, size: 2.4, flatness: 0.3 },
  Bits { way: :raisins, color: "#2a0f1c", count: 18, size: 7.5, flatness: 0.72 },
  Bits { way: :marmalade, color: "#f6b12e", count: 14, size: 11.0, flatness: 0.2 },
]

pub fn bits_in(recipe: Recipe) -> List<Bits> {
  all_bits.filter(bits => recipe.get(bits.way.part) == bits.way)
}

pub data Color { hue: Int, saturation: Int, lightness: Int }

pub fn crumb_color(loaf: Loaf) -> Color {
  Color {
    hue: 39 - loaf.darkness / 5 + max(loaf.warmth, 0) / 6,
    saturation: (50 + loaf.warmth).clamp(12, 68),
    lightness: 78 - loaf.darkness * 2 / 3,
  }
}

pub fn crust_color(loaf: Loaf) -> Color {
  if loaf.is_burnt { return Color { hue: 20, saturation: 14, lightness: 10 } }
  crumb = crumb_color(loaf)
  Color { ..crumb, hue: crumb.hue - 3, lightness: crumb.lightness * (82 - loaf.crust / 4) / 100 }
}

// The wet middle of a raw loaf.
pub fn raw_color(loaf: Loaf) -> Color {
  crumb = crumb_color(loaf)
  Color { ..crumb, lightness: crumb.lightness * 2 / 3 }
}
