fn judged(present: Int, friction_velocity: Velocity) -> Outcome {
  coverage = Coverage { present, expected: 18_000 }
  findings = Findings {
    flux: -20,
    coverage,
    friction_velocity,
    delay_ms: 0,
    tilt: 0,
    faulty_samples: 0,
    concerns: [],
  }

  judge(findings, 0.2)
}

expect judged(16_200, 0.2) is :measured(_)
expect judged(16_199, 0.2) is :rejected(:too_few_samples(_))
expect judged(18_000, 0.199) is :rejected(:still_air(_, _))

// With so few samples, it isn't known that the air was still.
expect judged(100, 0.05) is :rejected(:too_few_samples(_))
