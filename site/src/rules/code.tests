import ./samples { tower_through }

test "a design reads back as it was written" (seeds: List<Corner>, settings: Settings) {
  design = Design { profile: tower_through(seeds), settings }
  expect decode(encode(design)) == design
}

test "a code from before there was a Lean has 0, and is written as it was" {
  (code, lean) = each(("1.3.10.40.30.1.1.200.0.0.900", 0), ("2.80.3.10.40.30.1.1.200.0.0.900", 80))
  design = decode(code) else panic("that's a tower")
  expect design.settings == Settings { lean, bud_height: 100 } and encode(design) == code
}

test "a code with a Bud height has that first, and then its Lean, even if that's 0" {
  (bud_height, lean) = each((101, 0), (200, 80))
  code = "3.{bud_height}.{lean}.3.10.40.30.1.1.200.0.0.900"
  design = decode(code) else panic("that's a tower")
  expect design.settings == Settings { lean, bud_height } and encode(design) == code
}

test "a code that's cut short, out of range or from another version is refused" {
  expect decode("1.3.10.40.30.1.1.200.0.0.900") is not none
  expect decode(
    each(
      "",
      "1.3.10.40.30.1.1.200.0.0",
      "1.3.10.40.30.1.1.200.0.50.900",
      "2",
      "2.75.3.10.40.30.1",
      "2.3.10.40.30.1.1.200.0.0.900",
      "2.81.3.10.40.30.1.1.200.0.0.900",
      "2.-1.3.10.40.30.1.1.200.0.0.900",
      "3.3.10.40.30.1.1.200.0.0.900",
      "3.75.3.10.40.30.1.1.200.0.0.900",
      "3.150",
      "3.150.3.10.40.30.1.1.200.0.0.900",
      "3.99.0.3.10.40.30.1.1.200.0.0.900",
      "3.201.0.3.10.40.30.1.1.200.0.0.900",
      "3.150.81.3.10.40.30.1.1.200.0.0.900",
      "4.150.0.3.10.40.30.1.1.200.0.0.900",
      "1.9.10.40.30.1.1.200.0.0.900",
      "1.3.40.10.30.1.1.200.0.0.900",
      "1.3.10.100.30.1.1.200.0.0.900",
      "1.3.10.40.30.1.1.-200.0.0.900",
      "1.3.10.40.30.1.1.200.0.0.9000000000000000001",
    )
  ) is none
}
