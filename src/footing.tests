import ./cluster { Baseline, Outline }

// Judges a peak of four samples and 1,600 counts, which an error of ten counts moves by 2.5%.
fn footing_of(evidence: Evidence, jump: F64? = none) -> Footing {
  outline = Outline { apexes: [1], valleys: [] }
  found = cluster.divide([300, 600, 400, 300], 0, Baseline { from: 0, to: 0 }, outline, 999)
    else panic("there should be a cluster")
  judge(found, none, evidence, jump, Method { rate: 1, ceiling: 999, width: 2 })
}

fn corner(sag: F64) -> Doubt { Doubt { start: 0.0, end: 4.0, step: 0.0, sag } }

test "a plain shift is always marked, unless the signal is back on the ground" {
  evidence = weigh(each(Landing.far, Landing.elsewhere))
  expect footing_of(evidence) == :shifted
  expect footing_of(weigh(:far, is_on_ground: true)) == :steady
}

test "a slight shift, a high tail or a jump is marked only beyond the tolerance" {
  (error, wanted) = each((10.0, Footing.steady), (10.1, Footing.shifted))
  expect footing_of(weigh(each(Landing.same, Landing.near), corner(error))) == wanted
  expect footing_of(:high_tail(error)) == wanted
  expect footing_of(weigh(:near), jump: error) == wanted
}

expect footing_of(weigh(:unseen), jump: 500.0) == :cut_short
