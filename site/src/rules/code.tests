import ./samples { tower_through }

test "a design reads back as it was written" (seeds: List<Corner>, settings: Settings) {
  design = Design { profile: tower_through(seeds), settings }
  expect decode(encode(design)) == design
}

test "a code that's cut short, out of range or from another version is refused" {
  expect decode("1.3.10.40.30.1.1.200.0.0.900") is not none
  expect decode(
    each(
      "",
      "1.3.10.40.30.1.1.200.0.0",
      "1.3.10.40.30.1.1.200.0.50.900",
      "2.3.10.40.30.1.1.200.0.0.900",
      "1.9.10.40.30.1.1.200.0.0.900",
      "1.3.40.10.30.1.1.200.0.0.900",
      "1.3.10.100.30.1.1.200.0.0.900",
      "1.3.10.40.30.1.1.-200.0.0.900",
      "1.3.10.40.30.1.1.200.0.0.9000000000000000001",
    )
  ) is none
}
