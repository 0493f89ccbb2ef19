const mild = Climate { light: 50, celsius: 24, soil: 50 }

fn grown() -> Fruit { Fruit { age: 30, sugar: 9_000_000, millilitres: 180_000 } }

test "a flower wants nothing until it sets, and a ripe fruit wants little" {
  expect Fruit.flower().demand(mild) == 0
  expect Fruit { age: setting_age }.demand(mild) == 8_000
  expect grown().demand(mild) == 1_500_000
  expect Fruit { ..grown(), age: 100 }.demand(mild) == 225_000
}

test "steady growth leaves no strain" {
  var fruit = grown()
  for day in 1..=20 { fruit.grow(700_000, mild, day) }
  expect fruit.strain == 0 and fruit.millilitres == 180_000 + 20 * 14_000
}

test "however fast it swells, it has two days of warnings before it splits" {
  var fruit = Fruit { ..grown(), strain: warning_strain - 1 }
  for day in 1..=2 {
    fruit.grow(100_000_000, mild, day)
    expect fruit.is_strained()
  }

  fruit.grow(1_500_000, mild, 3)
  expect fruit.fate == :split(3) and fruit.demand(mild) == 0
}

test "easing off after the worst warning saves it" {
  var fruit = Fruit { ..grown(), strain: 99 }
  for day in 1..=3 { fruit.grow(700_000, mild, day) }
  expect fruit.fate is :sound and not fruit.is_strained()
}

test "wet soil and a tanned skin each add to the strain" {
  var plain = grown(), wet = grown(), tanned = Fruit { ..grown(), tan: 1_000 }
  plain.grow(1_050_000, mild, 1)
  wet.grow(1_050_000, Climate { ..mild, soil: 90 }, 1)
  tanned.grow(1_050_000, mild, 1)
  expect 0 < plain.strain < min(wet.strain, tanned.strain)
}

test "the tape goes round it" {
  expect [0, 1_000, 1_000_000].map(millilitres => Fruit { millilitres }.tape_cm()) == [0, 42, 420]
}

test "the tape is the rounded cube root, on both sides of each step" {
  for cm in 1..=3_000 {
    step = ((F64(cm) - 0.5) / 4.2).powi(3).to_int() else panic("it's small")
    for millilitres in [step, step + 1] {
      expect F64(Fruit { millilitres }.tape_cm()) == (4.2 * F64(millilitres).cbrt()).round()
    }
  }
}
