// The places that there are to play. Each has a short key, which goes in its address and names its
// saved score.
import time { Date }
import ./garden { lessons }
import ./pond { Pond }
import ./wild { Depth, grow }

pub type LessonNumber = Int where 1 <= it <= lessons.size

pub type Place = garden(LessonNumber) | night(Date) | wild(Depth, u32)

// The keys look like "3", "2027-01-08" and "deep-4127".
pub fn Place.key(self) -> Text {
  match self {
    :garden(number) => "{number}"
    :night(date) => "{date}"
    :wild(depth, seed) => "{depth.name}-{seed}"
  }
}

pub fn Place.parse(key: Str) -> Place? {
  if key.to_int() is some(number) { return :garden(try LessonNumber.of(number)) }
  if Date.parse(key) is some(date) { return :night(date) }
  (depth, some(seed)) = key.cut('-') else return none
  :wild(try Depth.from_name(depth), try u32.of(try seed.to_int()))
}

// So no two places share an address or a score.
pub proof fn a_key_leads_back_to_its_place(place: Place) { claim Place.parse(place.key()) == place }

pub fn garden_places() -> List<Place> {
  List.filled_by(lessons.size, index => Place.garden(index + 1))
}

pub fn Place.pond(self) -> Pond {
  match self {
    :garden(number) => lessons[number - 1].pond
    :night(date) =>
      grow(Depth.deep.recipe, 10_000 * Int(date.year) + 100 * Int(date.month) + date.day)
    :wild(depth, seed) => grow(depth.recipe, seed)
  }
}

// The garden leads out to the wild, where `seed` chooses the pond.
pub fn Place.next(self, seed: u32) -> Place {
  match self {
    :garden(number) if number < lessons.size => :garden(number + 1)
    :garden(_) | :night(_) => :wild(:deep, seed)
    :wild(depth, _) => :wild(depth, seed)
  }
}
