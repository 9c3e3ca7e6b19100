test "a key leads back to its place" (place: Place) { expect Place.parse(place.key()) == place }

test "a key that names no pond is refused" {
  expect Place.parse(each("", "0", "16", "-1", "deep", "deep-", "deep--1", "murky-1")) is none
  expect Place.parse(each("2027-02-30", "deep-4294967296")) is none
}

test "each night has a pond of its own" {
  ponds = ["2027-01-08", "2027-01-09", "2027-08-01", "2028-01-08"].filter_map(Place.parse)
    .map(night => night.pond())
  expect ponds.size == 4 and ponds.all(pond => ponds.count(other => other == pond) == 1)
}

test "the garden leads to the wild, which keeps its depth" {
  expect Place.garden(14).next(5) == :garden(15)
  expect Place.garden(15).next(5) == :wild(:deep, 5)
  expect Place.wild(:shallow, 1).next(5) == :wild(:shallow, 5)
}
