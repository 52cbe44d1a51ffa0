// What the routes that draw heats and lanes share.
import server/http

// A scratch from the largest field can take about 250 ms.
pub const route_options = http.Options { cpu: 2s }

// Nobody can foresee this, so nobody can time a scratch to get the lane that they want.
pub fn fresh_luck() -> u64 { u64(Random.below(Int.max_value())) }
