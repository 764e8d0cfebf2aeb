// Time passes in ticks of six minutes. Tick 0 is noon, and each "night" runs from noon to noon.

pub const ticks_per_hour = 10
pub const ticks_per_day = 24 * ticks_per_hour
pub const night_count = 28
pub const month_ticks = night_count * ticks_per_day

// The chart looks a day or two beyond each end of the month. This leaves it years to spare, and is
// only here so that sums of ticks can't overflow.
pub type Tick = Int where -1_000_000 <= it <= 1_000_000

pub type Night = Int where 1 <= it <= night_count

// The noon that ends the month belongs to its last night.
pub fn night_of(tick: Int) -> Night { (tick / ticks_per_day + 1).clamp(1, night_count) }

pub fn noon_before(night: Int) -> Int { (night - 1) * ticks_per_day }

pub fn midnight_of(night: Int) -> Int { noon_before(night) + ticks_per_day / 2 }

// The hour on a 24-hour clock.
pub fn hour_of(tick: Int) -> Int { (12 + tick.floor_div(ticks_per_hour)).floor_mod(24) }

expect [0, 239, 240, 6719, 6720].map(tick => night_of(tick)) == [1, 1, 2, 28, 28]
expect [-1, 0, 119, 120, 240].map(tick => hour_of(tick)) == [11, 12, 23, 0, 12]
