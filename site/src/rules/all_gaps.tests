// The log likelihood of one gap, if its genes were parted this often in the largest count there is.
fn log_chance(parted: Int, rate: F64) -> F64 {
  F64(parted) * rate.ln() + F64(300 - parted) * (1.0 - rate).ln()
}

fn plain_log_total(parted: Int) -> F64 {
  var logs = List<F64>()
  for gap in narrowest_gap..=widest_gap { logs.push(log_chance(parted, F64(gap) / 100.0)) }
  log_sum(logs)
}

test "wherever a likelihood peaks, its total is within 3% of the sum over every gap" {
  for parted in 0..=300 {
    counts = [parted, 300 - parted, parted / 2]
    total = fine.log_total(rates => [0, 1, 2].sum(i => log_chance(counts[i], rates[i])))
    expect total.is_near(counts.sum(plain_log_total), 0.03)
  }
}
