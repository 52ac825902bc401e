test "a weak sensor that loses a standing wheel in its noise fails the next test" {
  samples = [100, 100, -100, -100, -100].map(noise => StandingSample {
    drift: 0,
    noise,
    earlier_pulse: 600,
    other: 1000,
  })

  expect stand(:a, 1000 * 1024, 1, 160, 0, samples, 2)
    == Stand { was_seen: true, condition: :faulty(:sensor(:a, :no_response)) }
}

test "noise can cover and release a sensor that has drifted under a wheel, in pulses or losses" {
  is_lossy = each(false, true)
  still = LeavingSample { drift: 0, noise: 0, wheel: 0, other_noise: 0 }
  var samples: List<LeavingSample> = [still]
  samples.grow_by(320 * 1024, LeavingSample { ..still, drift: 1, wheel: 1600 })
  departure = samples.size
  samples.push(still)
  for _ in 0..5 {
    for noise in [-100, 100] {
      if is_lossy { samples.grow_by(2, LeavingSample { ..still, is_lost: true }) }
      samples.push(LeavingSample { ..still, noise })
    }
  }

  aftermath = drift_after_wheel(:a, 1000 * 1024, 1000, departure, samples, 1, 2)
  expect aftermath.has_gone and aftermath.condition == :covered
}
