// The grain, as it falls and as it lies.
import math { tau }
import shading { Quad, Rgba, Vec2, direction, mix, random, rgb, saturate, sqrt, vec2 }
import ../life/barn { Barn, tick_seconds }
import ../life/feeding
import ../rules/grain
import ./light { Light }
import ./shapes { coverage, ellipse }

const kernel_radius: F32 = 0.16

// A heap of grain, whose kernels the GPU places by their numbers.
pub data Pile { from: Vec2, center: Vec2, thrown_at: F32, kernels: Size }

pub fn piles(barn: Barn) -> List<Pile> {
  barn.grain.heaps.map(heap => Pile {
    from: barn.position(heap.spot) - vec2(0, F32(heap.height)),
    center: barn.position(heap.spot),
    thrown_at: F32(heap.thrown_at) * tick_seconds,
    kernels: heap.kernels,
  })
}

// Later kernels lie farther out, so a heap is eaten from its edge.
pub fn Pile.kernel_quad(self, kernel: u32, light: Light) -> Quad {
  seed = Int(kernel) * 3
  spread = feeding.heap_radius * sqrt(F32(kernel) / F32(grain.handful)) * (0.6 + random(seed) * 0.8)
  to = @center + direction(random(seed + 1) * tau) * vec2(1.15, 0.7) * spread
  seconds = feeding.fall_seconds(to.y - @from.y) * (0.8 + random(seed + 2) * 0.5) + 0.1
  progress = saturate((light.time - @thrown_at) / seconds)
  at = vec2(mix(@from.x, to.x, sqrt(progress)), mix(@from.y, to.y, progress * progress))
  Quad.rectangle(at, vec2(2, 2) * half_width(light), F32(kernel % 7))
}

fn half_width(light: Light) -> F32 { kernel_radius + light.pixel }

pub fn Pile.kernel_color(self, kernel: u32, uv: Vec2, light: Light) -> Rgba {
  edge = ellipse((uv * 2 - 1) * half_width(light), Vec2.zero(), vec2(1, 0.62) * kernel_radius)
  gold = rgb(1, 0.62, 0.04).mix(rgb(1.2, 1, 0.3), random(Int(kernel)))
  (gold * light.falling_on(@center)).with_alpha(coverage(edge, light.pixel))
}
