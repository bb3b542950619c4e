// When things happen in a morning, in milliseconds from dawn. Nothing here knows where the blocks
// stand, which is how the residents keep their timing wherever they are.
import ./cast { Favor }

const waking_ms = 3500
const turn_ms = 6500
const sending_ms = 2500
const closing_ms = 4500

pub const favors_end_ms = waking_ms + 6 * turn_ms
pub const morning_ms = favors_end_ms + closing_ms

pub fn start_ms(favor: Favor) -> Size { waking_ms + Int(favor) * turn_ms }

pub fn landing_ms(favor: Favor) -> Size { start_ms(favor) + sending_ms }

// The favor whose turn it is, if any.
pub fn favor_at(ms: Int) -> Favor? {
  Favor.all.first_where(favor => start_ms(favor) <= ms < start_ms(favor) + turn_ms)
}

// The favors that land after one moment, and no later than another.
pub fn landings(from_ms: Int, to_ms: Int) -> List<Favor> {
  Favor.all.filter(favor => from_ms < landing_ms(favor) <= to_ms)
}

// No favor is cut off by dawn or by nightfall, or lands while another has the stage.
claim every favor: Favor {
  0 < landing_ms(favor) < morning_ms and favor_at(landing_ms(favor)) == favor
}

expect favor_at(3499) is none and favor_at(3500) == :coffee and favor_at(10_000) == :kiss
expect favor_at(42_499) == :hat and favor_at(42_500) is none
