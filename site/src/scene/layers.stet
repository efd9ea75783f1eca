// The layers of the picture that are sent to the GPU afresh for each frame.
import gpu
import graphics { RenderPass }
import ../town/town { Town }
import ../world { World }
import ./ferry { Ferry }
import ./figures { Figure }
import ./harbor
import ./landmarks { Landmark }
import ./light { Light }
import ./markers { Arrow }
import ./overlay { Overlay }
import ./palette { Lens }
import ./people

pub fn draw_landmarks(edit pass: RenderPass, workplaces: gpu.Buffer<Landmark>, light: Light) {
  pass.draw_quads(
    workplaces,
    :alpha,
    site => site.quad(),
    (pixel, site) => site.color_at(pixel, light),
  )
}

pub fn draw_boats(edit pass: RenderPass, ferry: Ferry, light: Light) {
  pass.draw_quads(
    gpu.Buffer.of(harbor.boats(light.seconds)),
    :alpha,
    boat => boat.quad(),
    (pixel, boat) => boat.color_at(pixel, light),
  )
  pass.draw_quads(
    gpu.Buffer.of([ferry]),
    :alpha,
    boat => boat.quad(),
    (pixel, boat) => boat.color_at(pixel, light),
  )
}

pub fn draw_people(edit pass: RenderPass, world: World, crowd: [Figure], lens: Lens, light: Light) {
  pass.draw_quads(
    gpu.Buffer.of(people.threads(crowd, world)),
    :alpha,
    thread => thread.quad(light),
    (pixel, thread) => thread.color_at(pixel, light),
  )
  pass.draw_quads(
    gpu.Buffer.of(people.visible(crowd, world, lens)),
    :alpha,
    person => person.quad(light),
    (pixel, person) => person.color_at(pixel, light),
  )
}

pub fn draw_gulls(edit pass: RenderPass, light: Light) {
  pass.draw_quads(
    gpu.Buffer.of(harbor.gulls(light.seconds)),
    :alpha,
    gull => gull.quad(),
    (pixel, gull) => gull.color_at(pixel, light),
  )
}

pub fn draw_strokes(edit pass: RenderPass, marks: Overlay, light: Light) {
  strokes = gpu.Buffer.of(marks.strokes)
  pass.draw_quads(
    strokes,
    :alpha,
    stroke => stroke.quad(light),
    (pixel, stroke) => stroke.edge_at(pixel, light),
  )
  pass.draw_quads(
    strokes,
    :alpha,
    stroke => stroke.quad(light),
    (pixel, stroke) => stroke.color_at(pixel, light),
  )
}

pub fn draw_markers(edit pass: RenderPass, town: Town, marks: Overlay, light: Light) {
  pass.draw_quads(
    gpu.Buffer.of(markers.barriers(town)),
    :alpha,
    barrier => barrier.quad(),
    (pixel, barrier) => barrier.color_at(pixel, light),
  )
  pass.draw_quads(
    gpu.Buffer.of(town.signs.map(sign => Arrow.of(sign, town.streets)) + marks.arrows),
    :alpha,
    arrow => arrow.quad(),
    (pixel, arrow) => arrow.color_at(pixel, light),
  )
  draw_landmarks(edit pass, gpu.Buffer.of(marks.landmarks), light)
}
