fn rice(grams: Int, bag: Naira? = none, bucket: Naira? = none) -> Text {
  offers = [
    Offer { name: "bag", size: 50_000_000, price: bag },
    Offer { name: "bucket", size: 4_000_000, price: bucket },
    Offer { name: "derica", size: 800_000 },
  ]

  purchase(i128(grams) * 1000, offers).map(lot => "{lot.count} {lot.offer.name}").join(" + ")
}

test "a need is made up from the largest measures down" {
  expect rice(0) == ""
  expect rice(100_000) == "2 bag"
  expect rice(100_001) == "2 bag + 1 derica"
  expect rice(63_000) == "1 bag + 3 bucket + 2 derica"
}

test "small measures that fill a larger one become it" {
  expect rice(3_300) == "1 bucket"
  expect rice(49_700) == "1 bag"
}

test "a whole bag is bought only if it's known to be cheaper" {
  expect rice(44_000, bag: 76_999, bucket: 7000) == "1 bag"
  expect rice(44_000, bag: 77_000, bucket: 7000) == "11 bucket"
  expect rice(44_000, bucket: 7000) == "11 bucket"
  expect rice(44_000, bag: 1) == "11 bucket"
}
