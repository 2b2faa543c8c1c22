// Rings, which mark the deer that's being followed and the reach of a tool.
import gpu
import graphics { RenderPass }
import shading { Quad, Rgba, Vec2, gray }
import ./light { Light }

// `reach` is half of its width and height. It lies on the ground, unless it's drawn on top of all
// the rest.
pub data Ring { at: Vec2, reach: Vec2, color: Rgba, is_on_top: Bool = false }

// A bright line with a dark rim shows on both grass and snow.
pub fn draw(edit pass: RenderPass, rings: [Ring], light: Light) {
  pass.draw_quads(
    gpu.Buffer.of(rings),
    :alpha,
    ring => Quad.rectangle(ring.at, (ring.reach + light.pixel_size * 5) * 2, 0),
    (pixel, ring) => {
      off_line = (((pixel.position_2d() - ring.at) / ring.reach).length() - 1).abs() * ring.reach.y
      color = gray(0.05).mix(ring.color.rgb(), light.coverage(off_line - light.pixel_size * 1.1))
      color.with_alpha(light.coverage(off_line - light.pixel_size * 1.9) * ring.color.a)
    },
  )
}
