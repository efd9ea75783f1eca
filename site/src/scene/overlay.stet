// Marks that are drawn over the town for the viewer's sake, such as a ring round what they point
// at.
import graphics { Fragment }
import shading { Quad, Rgba, Vec2, smoothstep }
import ../town/streets { Lane }
import ./landmarks { Landmark }
import ./light { Light }
import ./markers { Arrow }
import ./shapes { to_segment }

// The arrows and landmarks here are ones that the viewer hasn't put down yet. The town is
// dimmed under a trace, even one that lights no lane.
pub data Overlay {
  strokes: List<Stroke> = [],
  arrows: List<Arrow> = [],
  landmarks: List<Landmark> = [],
  dims_the_town: Bool = false,
}

// A line that keeps `gap` away from a segment, on every side. `weight` is its half width in pixels,
// so it looks the same at any zoom.
pub data Stroke { from: Vec2, to: Vec2, gap: F32 = 0, weight: F32, color: Rgba }

pub fn Overlay.add_ring(edit self, at: Vec2, radius: F32, color: Rgba) {
  @strokes.push(Stroke { from: at, to: at, gap: radius, weight: 1.2, color })
}

pub fn Overlay.add_line(edit self, from: Vec2, to: Vec2, weight: F32, color: Rgba) {
  @strokes.push(Stroke { from, to, weight, color })
}

pub fn Overlay.trace_lane(edit self, lane: Lane, weight: F32, color: Rgba) {
  for k in 0..streets.pieces_per_lane { @add_line(lane.joint(k), lane.joint(k + 1), weight, color) }
}

// A line along each of its curbs, and across each end.
pub fn Overlay.outline_lane(edit self, lane: Lane, color: Rgba) {
  edges = List.filled_by(streets.pieces_per_lane + 1, k => {
    aside =
      lane.direction_at(F32(k) / streets.pieces_per_lane).perpendicular() * (lane.width / 2 + 2)
    (lane.joint(k) - aside, lane.joint(k) + aside)
  })

  corners = edges.map(edge => edge.0) + edges.map(edge => edge.1).reversed()
  for k, corner in corners { @add_line(corner, corners[(k + 1) % corners.size], 1, color) }
}

pub fn Stroke.quad(self, light: Light) -> Quad {
  reach = @gap + (@weight + 4) * light.pixel
  if @from == @to { Quad.square(@from, reach) } else { Quad.stroke(@from, @to, reach) }
}

fn Stroke.distance_to(self, pixel: Fragment, light: Light) -> F32 {
  (to_segment(pixel.position_2d(), @from, @to) - @gap).abs() - @weight * light.pixel
}

// A dark edge goes under all the strokes, so that they show against a crowd.
pub fn Stroke.edge_at(self, pixel: Fragment, light: Light) -> Rgba {
  shading.black.with_alpha(
    smoothstep(2.5 * light.pixel, 0, @distance_to(pixel, light)) * @color.a * 0.7
  )
}

pub fn Stroke.color_at(self, pixel: Fragment, light: Light) -> Rgba {
  @color.rgb().with_alpha(@color.a * light.cover(@distance_to(pixel, light)))
}
