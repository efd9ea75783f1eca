// The water, the gardens and the fields, which lie under everything else.
import shading { Rgb, Vec2, direction, exp, floor, noise, saturate, sin, smoothstep, srgb, vec2 }
import ../town/geography
import ./light { Light }
import ./shapes { scatter, zigzag }

const deep_water = srgb(0x17566e)
const shallow_water = srgb(0x3a8a8e)
const foam = srgb(0xdff2ea)
const quay_stone = srgb(0xa39a8a)
const earth = srgb(0x777560)
const lawn = srgb(0x566f4a)
const pasture = srgb(0x5b7748)
const barley = srgb(0x8f8c58)
const hedge = srgb(0x36543a)

pub fn color_at(at: Vec2, light: Light) -> Rgb {
  inland = geography.from_water(at)
  if inland < -light.pixel { return water(at, -inland, light) }
  wall = quay_stone * (0.8 + noise(at * 0.4) * 0.3)
  dry = land(at, light).mix(wall, light.cover(inland - 4.5))
  dry.mix(shallow_water * 0.5, light.cover(inland))
}

fn water(at: Vec2, depth: F32, light: Light) -> Rgb {
  drift = vec2(0.22, 0.06) * light.seconds
  swell = noise(at * 0.018 + drift * 0.4)
  ripple =
    noise(at * vec2(0.16, 0.07) + drift * 2 + swell * 3) * noise(at * vec2(0.11, 0.06) - drift)
  body = deep_water.mix(shallow_water, exp(-depth / (40 + swell * 45))) * (0.86 + ripple * 0.5)

  // Lines of foam roll in toward the wall, which shades the water at its foot.
  lapping = smoothstep(0.75, 1, sin(depth * 0.55 + light.seconds * 1.1 + swell * 14))
  froth = lapping * smoothstep(17, 2, depth) * 0.2 + smoothstep(0.5, 0.9, ripple) * 0.1
  body.mix(foam, froth) * (0.55 + 0.45 * saturate(depth / 4))
}

fn land(at: Vec2, light: Light) -> Rgb {
  patches = noise(at * 0.021) * 0.65 + noise(at * 0.09) * 0.35
  gardens = earth.mix(lawn, smoothstep(0.15, 0.6, patches))
  country = smoothstep(-22, -40, geography.from_country(at) + patches * 20)
  blend = if country > 0 { gardens.mix(fields(at, light), country) } else { gardens }
  blend * (1 + (noise(at * 0.9) - 0.5) * 0.22 * light.detail(2.5))
}

// A patchwork of ploughed strips, with hedges between them.
fn fields(at: Vec2, light: Light) -> Rgb {
  bent = (at + vec2(sin(at.y / 90), sin(at.x / 120)) * 14).rotate(direction(0.4))
  row = bent.y / 58
  column = bent.x / 96 + scatter(vec2(floor(row), 0))
  crop = scatter(vec2(floor(row), floor(column)))
  furrows = 1 + sin((if crop > 0.5 { bent.x } else { bent.y }) * 1.3) * 0.07 * light.detail(5)
  from_hedge = min(zigzag(row) * 29, zigzag(column) * 48) - 0.6 - noise(at * 0.25) * 2.4
  (pasture.mix(barley, crop * crop) * furrows).mix(hedge, light.cover(from_hedge))
}
