// Smooths measured speeds, as much as their noise calls for.
//
// A measured speed is the true one, plus the timing error at the end of its hop, less the error at
// the start. The true speed's bends (its second differences) are taken to be random, with a
// variance that we call the wobble. Of a range of wobbles, we use the one that best explains the
// measurements. So a wavering tape is followed closely, and a steady one isn't given the noise as
// wobble. This is a smoothing spline in Reinsch's form, tuned by marginal likelihood.

// How the timing errors at four edges in a row add up to one measured bend.
const bend_weights = [-1.0, 3.0, -3.0, 1.0]

// The wobbles to try, as shares of the largest variance. The least passes about 0.2 Hz, and with
// much less the equations would lose their precision. The most leaves the speeds almost as they
// are.
const least_wobble = 1e-10
const wobble_ratio = 4.0
const wobble_count = 20

// Each rise in wobble has to lower the surprise by this much. Without that, a short run of noisy
// measurements is too often explained as wobble by chance.
const cost_of_rise = 1.0

// `variances` has the variance of the timing error at each edge of a hop, in hops squared.
pub fn smooth(speeds: [F64], variances: [F64]) -> List<F64> {
  require variances.size == speeds.size + 1

  claim result.size == speeds.size

  bends = List.filled_by(max(speeds.size - 2, 0), at => {
    speeds[at] - 2.0 * speeds[at + 1] + speeds[at + 2]
  })

  var wobble = least_wobble * (variances.max() else panic("there's always an edge"))
  var best = Fit(bends, variances, wobble), best_rises = 0
  for rises in 1..wobble_count {
    wobble *= wobble_ratio
    fit = Fit(bends, variances, wobble)
    if fit.surprise + cost_of_rise * F64(rises - best_rises) < best.surprise {
      best = fit
      best_rises = rises
    }
  }

  var errors = List.filled(variances.size, 0.0)
  for at, pull in best.solution() {
    for offset, weight in bend_weights {
      errors[at + offset] += variances[at + offset] * weight * pull
    }
  }

  List.filled_by(speeds.size, at => speeds[at] - (errors[at + 1] - errors[at]))
}

// A row of the bends' covariance matrix, factored as L D Lᵀ. `lower[n]` is the entry of L that's
// n + 1 columns left of the diagonal, and `innovation` is the part of this row's bend that the
// earlier bends don't predict.
data Row { diagonal: F64, lower: [F64; 3], innovation: F64 }

// `surprise` is -2 times the log of the bends' likelihood, less a constant.
type Fit { rows: List<Row>, surprise: F64 }

fn Fit.new(bends: [F64], variances: [F64], wobble: F64) -> Fit {
  var rows = List<Row>(), surprise = 0.0
  rows.reserve(bends.size)
  for at, bend in bends {
    var row = Row {
      diagonal: wobble + covariance(variances, at, 0),
      lower: [0.0; 3],
      innovation: bend,
    }

    width = min(at, 3)
    for near in reverse 0..width {
      earlier = rows[at - 1 - near]
      var entry = covariance(variances, at, near + 1)
      for far in near + 1..width {
        entry -= row.lower[far] * rows[at - 1 - far].diagonal * earlier.lower[far - near - 1]
      }

      row.lower[near] = entry / earlier.diagonal
      row.diagonal -= row.lower[near] * entry
      row.innovation -= row.lower[near] * earlier.innovation
    }

    surprise += row.innovation * row.innovation / row.diagonal + row.diagonal.ln()
    rows.push(row)
  }

  Fit { rows, surprise }
}

// The covariance of the noise in one bend with that in the bend `lag` before it.
inline fn covariance(variances: [F64], at: Size, lag: Size) -> F64 {
  var total = 0.0
  for offset in 0..4 - lag {
    total += variances[at + offset] * bend_weights[offset] * bend_weights[offset + lag]
  }

  total
}

// Returns the x for which the covariance matrix times x gives the bends.
fn Fit.solution(self) -> List<F64> {
  var x = @rows.map(row => row.innovation / row.diagonal)
  for at, row in reverse @rows {
    for near in 0..min(at, 3) { x[at - 1 - near] -= row.lower[near] * x[at] }
  }

  x
}
