// The sun, the moon and the clouds, and the light that they put on the water.
import math { tau }
import random
import ./calendar { Tick, midnight_of, month_ticks, night_count, ticks_per_day, ticks_per_hour }
import ./light { Light, noon_light }

const starlight = 60.0
const full_moon_light = 640.0
const thickest_shade = 480.0

// The sky is still glowing until the sun is this far below the horizon.
const twilight_height = 0.2

pub const eclipse_night = 15
const eclipse_half_ticks = 2.5 * F64(ticks_per_hour)

// A cloud is thickest at its middle tick. A thickness runs from 0 to 1.
pub data Cloud { middle: Tick, half_ticks: Int, thickness: F64 }

pub data Sky { clouds: List<Cloud> = [] }

// The first night is always clear, so that it's the same lesson for everyone.
pub fn Sky.from_seed(seed: Int) -> Sky {
  var rng = random.stream(seed, 0), clouds = List<Cloud>()
  var tick = ticks_per_day + rng.below(ticks_per_day)
  while tick < month_ticks {
    half_ticks = rng.between(22, 60)
    clouds.push(Cloud {
      middle: tick + half_ticks,
      half_ticks,
      thickness: 0.55 + 0.45 * rng.float(),
    })

    tick += 2 * half_ticks + rng.between(20, 260)
  }

  Sky { clouds }
}

pub fn Sky.light_at(self, tick: Tick) -> Light {
  claim never panics

  clear = max(sunlight(tick), moonlight(tick))
  max(clear - thickest_shade * @cover(tick), starlight).to_int_clamped(0, noon_light)
}

fn Sky.cover(self, tick: Tick) -> F64 {
  cloud = @clouds.first_where(it => (tick - it.middle).abs() < it.half_ticks) else return 0.0
  cloud.thickness * plateau(F64(tick - cloud.middle) / F64(cloud.half_ticks))
}

// This is 1 from -0.5 to 0.5, and eases down to 0 at -1 and 1.
fn plateau(x: F64) -> F64 {
  rise = (2.0 - 2.0 * x.abs()).clamp(0.0, 1.0)
  rise * rise * (3.0 - 2.0 * rise)
}

// A height is 1 overhead, 0 on the horizon and -1 underfoot.
pub fn sun_height(tick: Int) -> F64 { (tau * F64(tick) / F64(ticks_per_day)).cos() }

// The moon falls behind the sun as it ages, so it rises later each night.
pub fn moon_height(tick: Tick) -> F64 {
  (tau * (F64(tick) / F64(ticks_per_day) - moon_age(tick))).cos()
}

// The ticks from `first` to `last` at which the moon is highest. It falls a whole day behind the
// sun in a month, so it peaks one time fewer than the sun does.
pub fn moon_peaks(first: Int, last: Int) -> List<Int> {
  peaks = List.filled_by(
    night_count + 2,
    i => ((i - 1) * month_ticks - midnight_of(1)) / (night_count - 1),
  )
  peaks.filter(tick => first <= tick <= last)
}

// This goes from 0 at the new moon, through 0.5 at the full moon, toward 1.
pub fn moon_age(tick: Tick) -> F64 {
  F64((tick - midnight_of(1)).floor_mod(month_ticks)) / F64(month_ticks)
}

// How much of the moon the earth's shadow covers, from 0 to 1.
pub fn eclipse(tick: Tick) -> F64 {
  plateau(F64(tick - midnight_of(eclipse_night)) / eclipse_half_ticks)
}

pub fn sunlight(tick: Int) -> F64 {
  height = (sun_height(tick) + twilight_height) / (1.0 + twilight_height)
  F64(noon_light) * max(height, 0.0).pow(0.6)
}

pub fn moonlight(tick: Tick) -> F64 {
  lit_share = (1.0 - (tau * moon_age(tick)).cos()) / 2.0
  full_moon_light * lit_share.pow(0.4) * max(moon_height(tick), 0.0).pow(0.35)
    * (1.0 - eclipse(tick))
}

pub table moon_name(night: calendar.Night) -> Str {
  1       => "New moon"
  2..=7   => "Waxing crescent"
  8       => "First quarter"
  9..=14  => "Waxing gibbous"
  15      => "Lunar eclipse"
  16..=21 => "Waning gibbous"
  22      => "Last quarter"
  else    => "Waning crescent"
}
