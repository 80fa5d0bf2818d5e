// The insides of the barns, side by side under the meadow, with their nests in rows along the
// beams.
import gpu
import graphics { RenderPass }
import shading { Camera2d, Quad, Rgb, Vec2, floor, fract, noise, smoothstep, srgb, vec2, white }
import ../life/meadow { Meadow }
import ../rules/colony { BarnId, NestId, barn_count, barn_of, nest_count, nests_per_barn }
import ./barns
import ./nests { Mount }
import ./stage { Stage, coverage, meadow_bottom }

// The page writes each barn's name on a board that has this share of the window's height.
const sign_share: F32 = 0.042

const planks = srgb(0x6f5136)
const lamplight = srgb(0xb8a08c)
const beam = srgb(0x33231a)

// `corner` and `size` are those of the wall under the sign, and `grid` has its columns and rows.
data Loft { corner: Vec2, size: Vec2, grid: Vec2, sign_height: F32, paint: Rgb }

fn Loft.new(barn: BarnId, view: Camera2d) -> Loft {
  top = meadow_bottom + sign_share
  size = vec2(1 / F32(barn_count), 1 - top) * view.size
  corner = view.top_left + vec2(F32(barn) * size.x, top * view.size.y)

  // Of the ways to make full rows, this takes the one that lets the nests be largest.
  grids = [2, 3, 4, 6, 9, 12].map(rows => vec2(F32(nests_per_barn / rows), F32(rows)))
  grid = grids.max_by(choice => nest_scale(size / choice)) else panic("there's no grid")
  Loft { corner, size, grid, sign_height: sign_share * view.size.y, paint: barns.paints[barn] }
}

fn nest_scale(cell: Vec2) -> F32 { min(cell.x / 2.05, cell.y / 1.35) }

fn Loft.mount(self, nest: NestId) -> Mount {
  (place, cell) = (F32(nest % nests_per_barn), @size / @grid)
  row = floor(place / @grid.x)
  rim = @corner + vec2(place - row * @grid.x + 0.5, row + 0.52) * cell
  Mount { nest, rim, scale: nest_scale(cell) }
}

pub fn mount_of(nest: NestId, view: Camera2d) -> Mount { Loft(barn_of(nest), view).mount(nest) }

// The nest that's nearest to a point in the window.
pub fn nest_near(point: Vec2, view: Camera2d) -> NestId? {
  at = view.top_left + point * view.size
  List
    .filled_by(nest_count, nest => mount_of(nest, view))
    .min_by(mount => (mount.rim - at).length())?.nest
}

pub fn draw(edit pass: RenderPass, meadow: Meadow, stage: Stage) {
  lofts = List.filled_by(barn_count, barn => Loft(barn, stage.view))
  draw_woodwork(edit pass, lofts, :wall, stage)
  mounts = List.filled_by(nest_count, nest => lofts[barn_of(nest)].mount(nest))
  nests.draw(edit pass, mounts, meadow, stage)

  // A parent's wings go behind the sign, or they'd hide its words.
  draw_woodwork(edit pass, lofts, :sign, stage)
  dimming = white.mix(lamplight, stage.light.night).opaque()
  pass.draw_quads(gpu.Buffer.of(lofts), :multiply, loft => loft.quad(), (_, _) => dimming)
}

type Woodwork = wall | sign

fn draw_woodwork(edit pass: RenderPass, lofts: [Loft], part: Woodwork, stage: Stage) {
  pass.draw_quads(
    gpu.Buffer.of(lofts),
    :alpha,
    loft => if part == :sign { loft.sign_quad() } else { loft.quad() },
    (pixel, loft) => loft.color_at(pixel.position_2d() - loft.corner, stage.pixel).opaque(),
  )
}

fn Loft.sign_quad(self) -> Quad {
  Quad.rectangle(@corner + vec2(@size.x, -@sign_height) / 2, vec2(@size.x, @sign_height), 0)
}

fn Loft.quad(self) -> Quad {
  sign = vec2(0, @sign_height)
  Quad.rectangle(@corner + (@size - sign) / 2, @size + sign, 0)
}

fn Loft.color_at(self, at: Vec2, pixel: F32) -> Rgb {
  cell = at / @size * @grid
  plank = cell.x * 1.7
  grain = noise(vec2(floor(plank) * 9 + plank * 6, cell.y * 0.8)) * 0.3
  wall = planks * (0.6 + grain + smoothstep(0, 0.1, fract(plank)) * 0.2)
  off_beam = ((fract(cell.y) - 0.78).abs() - 0.13) * @size.y / @grid.y
  lengthwise = 0.8 + noise(at * vec2(0.25, 5)) * 0.35
  from_post = min(at.x, @size.x - at.x)

  (
    wall.mix(beam * lengthwise, coverage(off_beam, pixel))
      * (0.5 + smoothstep(0, 2, min(from_post, at.y)) * 0.5)
  )
    .mix(@paint * (lengthwise * 0.8), coverage(at.y, pixel))
    .mix(beam * 0.5, coverage(min(from_post, at.y + @sign_height) - 0.14, pixel))
}
