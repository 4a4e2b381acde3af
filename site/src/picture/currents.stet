// A view of what can't be seen: fresh air in blue, unburned gas in green, and the draft as dashes.
import shading { Rgba, Vec2, exp, floor, fract, rgb, saturate, smoothstep, sqrt }
import ./flames { AirMaps }
import ./patterns { distance_to_line, grid_size, scatter }
import ./stage { Stage }

const dash_spacing: F32 = 1.9

pub fn color_at(stage: Stage, maps: AirMaps, at: Vec2) -> Rgba {
  gases = maps.gases.sample(at / grid_size)
  (oxygen, fuel) = (saturate(gases.a), 1 - exp(gases.r * -2.5))
  tint = rgb(0.005, 0.045, 0.16) * oxygen * oxygen + rgb(0.05, 0.26, 0.04) * fuel
  dash = rgb(0.3, 0.26, 0.24).mix(rgb(0.25, 0.55, 0.9), oxygen) * dash_at(stage, maps, at)
  (tint * 0.7 + dash).with_alpha(0.8) * smoothstep(grid_size.y, grid_size.y - 2.5, at.y)
}

// Each square of a grid has a dash that points downwind, along which a bright spot runs.
fn dash_at(stage: Stage, maps: AirMaps, at: Vec2) -> F32 {
  square = (at / dash_spacing).map(floor)
  center = (square + 0.5) * dash_spacing
  wind = maps.motion.sample(center / grid_size).rg()
  reach = wind.normalize_or_zero() * (sqrt(saturate(wind.length() / 35)) * dash_spacing * 0.46)
  along = (at - center).dot(wind.normalize_or_zero()) / dash_spacing
  spot = fract(along - stage.time * 1.6 + scatter(square).x)
  stage.coverage(distance_to_line(at, center - reach, center + reach) - 0.04)
    * (0.1 + spot * spot * 0.9) * smoothstep(0, 4, wind.length())
}
