type Rate = u32 where it > 0

test "the same instant is equal at any clock rate, and one tick later isn't" (
  ticks: u64,
  rate: Rate,
  factor: Rate,
) {
  instant = Fraction(ticks, rate)
  expect instant.equals(Fraction(i128(ticks) * factor, i128(rate) * factor))
  expect instant.is_before(Fraction(i128(ticks) * factor + 1, i128(rate) * factor))
}

test "a difference that a float would lose is kept" {
  epoch = Fraction(1_800_000_000)
  video = epoch.plus(Fraction(1, 4_294_967_295))
  audio = epoch.plus(Fraction(1, 4_294_967_294))
  expect video.is_before(audio) and "{audio.minus(video)}" == "1/18446744060824649730s (~0)"
}

test "lowest terms keep the value" (ticks: Int, rate: Rate) {
  expect Fraction(ticks, rate).in_lowest_terms().equals(Fraction(ticks, rate))
}

test "lowest terms are the same at any clock rate, whether or not the ticks fit an Int" (
  ticks: Int,
  rate: Rate,
  factor: Rate,
) {
  lowest = Fraction(ticks, rate).in_lowest_terms()
  for scale in [i128(factor), i128(Int.max_value())] {
    expect Fraction(ticks * scale, rate * scale).in_lowest_terms() == lowest
  }
}

test "what's printed reads back exactly" (ticks: u64, rate: Rate) {
  text = "{Fraction(ticks, rate)}"
  expect Fraction.parse(text.cut(' ').0) is some(read) and read.equals(Fraction(ticks, rate))
}

expect "{Fraction(0, 90_000)}" == "0s"
expect "{Fraction(900_000, 90_000)}" == "10s"
expect "{Fraction(180_180, 90_000)}" == "2.002s"
expect "{Fraction(-1, 1024)}" == "-0.0009765625s"
expect "{Fraction(30_030, 900)}" == "1001/30s (~33.366667)"
expect "{Fraction(-1, 3)}" == "-1/3s (~-0.333333)"
expect Fraction(-1, 3).floor() == Integer.from_int(-1)

test "text that isn't a number of seconds is refused" {
  expect Fraction.parse(each("", ".", "s", "1/0", "1/", "1.2.3", "-1", "1e3", "1.5/2")) is none
}
