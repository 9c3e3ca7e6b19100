import codec
import sha256
import ./basin { Course, Direction, Square }
import ./water { Water }

test "a key leads back to its place" (place: Place) { expect Place.parse(place.key()) == place }

test "a key that names no pond is refused" {
  expect Place.parse(each("", "0", "16", "-1", "deep", "deep-", "deep--1", "murky-1")) is none
  expect Place.parse(each("2027-02-30", "deep-4294967296")) is none
}

test "each night has a pond of its own" {
  ponds = ["2027-01-08", "2027-01-09", "2027-08-01", "2028-01-08"].filter_map(Place.parse)
    .map(night => night.pond())
  expect ponds.size == 4 and ponds.all(pond => ponds.count(other => other == pond) == 1)
}

test "the garden and the night lead to the wild, which keeps its depth" {
  expect Place.parse("2027-01-08")?.next(5) == Place.wild(:deep, 5)
  expect Place.garden(14).next(5) == :garden(15)
  expect Place.garden(15).next(5) == :wild(:deep, 5)
  expect Place.wild(:shallow, 1).next(5) == :wild(:shallow, 5)
}

// All that a player is given: the ground, the ripples and the par. A crest of height 1 that's going
// east is written `e+1`. The pond's own way is left out, since only the hints would show a change.
fn portrait(key: Str) -> Text {
  pond = (Place.parse(key) else panic("no such place")).pond()
  size = pond.start.basin.size
  rows = List.filled_by(size, y => {
    List.filled_by(size, x => marks_on(pond.start, Square { x, y })).join(" ")
  })

  "{rows.join("\n")}\npar {pond.par()}"
}

fn marks_on(water: Water, square: Square) -> Text {
  var ripples = ""
  for direction in Direction.all {
    height = water.height(Course { square, direction })
    sign = if height > 0 { "+" } else { "" }
    if height != 0 { ripples.add("{direction.name.first_bytes(1)}{sign}{height}") }
  }

  match water.basin.ground_at(square) {
    :water => if ripples.is_empty() { "." } else { ripples }
    :stone => "O"
    :bank => "#"
    :reeds => "|"
  }
}

fn fingerprint(keys: [Text]) -> Text {
  codec.hex(sha256.sha256(keys.map(key => portrait(key)).join("\n"))[..8])
}

// Seeds from all over the range that the page offers.
fn wild_keys(depth: Str) -> List<Text> {
  List.filled_by(40, index => "{depth}-{2_503 * index}") + ["{depth}-4294967295"]
}

// Every ninth night for two years, which takes in every month and 29 February 2028.
fn night_keys() -> List<Text> {
  first = Date.parse("2027-01-02") else panic("no such date")
  List.filled_by(82, index => "{first.plus_days(9 * index) else panic("no such date")}")
}

// People have shared these addresses, and saved scores under them. So if one of the next three
// tests fails, don't update it. Put the old ponds back, and give the new ones keys of their own.
test "an address still gives the pond that it first gave" {
  expect portrait("deep-4127") == """
    # . . n-1 . . #
    e+1w+1 . . . . . .
    . e+1 . w+1 . . .
    w-1 . e-1 s+1 s+1 O s+1
    . O w+1 . . w+1 s+1
    . . . O n+1 . .
    # . . | . . #
    par 4
    """
  expect portrait("2027-01-08") == """
    # . . e+1 . w+1 #
    . . . . . . .
    w-1 w-1 . . . s+1 .
    . O s+1 . . . |
    . . s+1 . . . .
    . . O . O . e-1w-1
    # e+1 e+1 . . s-1 #
    par 4
    """
}

test "no garden pond has changed, or changed its number" {
  expect fingerprint(List.filled_by(15, index => "{index + 1}")) == "231efb6f2db954d6"
}

test "no wild or nightly pond in a wide sample has changed" {
  expect fingerprint(wild_keys("shallow")) == "be05eaf9b1481f39"
  expect fingerprint(wild_keys("deep")) == "9ac7a417a49011a9"
  expect fingerprint(wild_keys("bottomless")) == "7ae3dd904fa42f8e"
  expect fingerprint(night_keys()) == "87bc35ada7bd1416"
  expect fingerprint(["0000-01-01", "9999-12-31"]) == "cc734c06e4c8ea77"
}
