// Whether the legs add up to the advertised length.
import ./lengths { Length }

// `unsure` is a shortfall that the stretches with no distance might make up.
pub type Verdict = adds_up | too_long | too_short | unsure

// "8 km" may be anything that rounds to 8, but is never allowed under 2% or over 10%.
fn rounding(advertised: Length) -> Int {
  (least, most) = (advertised.ticks / 50, advertised.ticks / 10)
  if advertised.is_rough { most } else { (advertised.grain / 2).clamp(least, most) }
}

pub fn judge(advertised: Length, legs: [Length], is_all_measured: Bool) -> Verdict {
  spec excess = legs.sum(leg => Int(leg.ticks)) - advertised.ticks
  spec leeway = advertised.ticks / 10 + legs.sum(leg => leg.roughness())

  // Nobody is told that a sum is wrong when it's within 2%, or is wrong the other way.
  claim if excess.abs() <= advertised.ticks / 50 { result == :adds_up }
  claim if result == :too_long { excess > 0 }
  claim if result == :too_short { excess < 0 and is_all_measured }

  // Nobody is sent on a walk that's more than a tenth out, beyond what its rough legs allow.
  claim if excess > leeway { result == :too_long }
  claim if -excess > leeway {
    result == (if is_all_measured { :too_short } else { :unsure })
  }

  gap = legs.sum(leg => Int(leg.ticks)) - advertised.ticks
  if gap.abs() <= rounding(advertised) + legs.sum(leg => leg.roughness()) { return :adds_up }
  if gap > 0 { :too_long } else if is_all_measured { :too_short } else { :unsure }
}
