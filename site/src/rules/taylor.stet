// Taylor's law says that life falls as a power of speed. Miner's rule says that each cut uses its
// minutes over that life, and that the shares add up.
//
// A tool's curves are one list of numbers, which curve_numbers.stet lays out.
import ./curve_numbers { life_position, power_position }
import ./matrix { Sparse }

// Keeps a wild speed from overflowing a float. No real life comes near it.
const ln_life_limit = 200.0

// `material` is a position among the curves, and `ln_speed` is relative to its reference speed.
pub data Cut { material: Size, ln_speed: F64, minutes: F64 }

// A share of an edge's life. `gradient` says how it changes with each number of the curves.
pub data Tangent { share: F64, gradient: Sparse }

pub fn power(curves: [F64], material: Size) -> F64 { curves[power_position(material)].exp() }

// How far a cut's speed takes the logarithm of life below the reference speed's.
fn Cut.shortening(self, curves: [F64]) -> F64 { power(curves, @material) * @ln_speed }

fn Cut.share(self, curves: [F64], shortening: F64) -> F64 {
  ln_life = curves[life_position(@material)] - shortening
  @minutes / ln_life.clamp(-ln_life_limit, ln_life_limit).exp()
}

pub fn share_of(curves: [F64], cuts: [Cut]) -> F64 {
  cuts.sum(cut => cut.share(curves, cut.shortening(curves)))
}

pub fn tangent_of(curves: [F64], cuts: [Cut]) -> Tangent {
  var tangent = Tangent { share: 0.0, gradient: Sparse() }
  for cut in cuts {
    shortening = cut.shortening(curves)
    share = cut.share(curves, shortening)
    tangent.share += share
    tangent.gradient.add(life_position(cut.material), -share)
    tangent.gradient.add(power_position(cut.material), share * shortening)
  }

  tangent
}

// How the share's logarithm changes with each number of the curves.
pub fn Tangent.ln_gradient(self) -> Sparse { @gradient.divided_by(@share) }

test "shares of two materials add up" {
  // The first lasts 20 minutes and falls with the square of speed. The second lasts 40.
  curves = [F64(20).ln(), F64(2).ln(), F64(40).ln(), 0.0]
  doubled = Cut { material: 0, ln_speed: F64(2).ln(), minutes: 1.0 }
  gentle = Cut { material: 1, ln_speed: 0.0, minutes: 10.0 }
  expect tangent_of(curves, [doubled, gentle]).share.is_near(0.2 + 0.25, 1e-12)
}
