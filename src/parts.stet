// The files of a history's closed parts. Whoever runs the watcher may take any of them away at any
// moment.
import io
import ./history { Place }

pub type Number = Int where it >= 1

fn folder(place: Place) -> Path { "{place.folder}/closed" }

fn file_name(ring: Str, number: Number) -> Text { "{ring}.{number.zero_pad(6)}.jsonl" }

pub fn path(place: Place, number: Number) -> Path {
  "{folder(place)}/{file_name(place.name, number)}"
}

// Returns none unless this is the name of one of the ring's parts.
fn number_in(name: Str, ring: Str) -> Number? {
  claim if result is some(number) { name == file_name(ring, number) }

  digits = (try (try name.strip_prefix(ring)).strip_prefix(".")).cut('.').0
  number = try Number.of(try digits.parse_digits(10))
  if name == file_name(ring, number) { number } else { none }
}

// The numbers of the parts that are there now, from the lowest.
pub fn list(place: Place) -> List<Number> {
  names = io.list_names(folder(place)) catch io.Error { reason: :missing | :not_folder, .. } {
    return []
  }

  names.filter_map(name => number_in(name, place.name)).sorted()
}
