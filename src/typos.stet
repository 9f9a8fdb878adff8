// Near misses. These are only ever offered as answers, and never applied without asking.
//
// There are two tests of a near spelling, since a wrong yes costs more in one than in the other:
// - `is_worth_offering` picks the choices for a menu. It's loose, so "Tebet Siti Aminah" passes for
//   Tebet. One choice too many does no harm.
// - `distance_if_near` helps `names.near_spelling_size` pick the words that a choice deletes. It
//   allows no text around the name, or "Siti Aminah" would go too.

// Whether one name is a slip or two from the other, or has the other inside it.
pub fn is_worth_offering(written: Str, name: Str) -> Bool {
  (a, b) = (written.lower_ascii(), name.lower_ascii())
  is_inside(a, b) or is_inside(b, a) or is_misspelled(a, b)
}

// How many slips these words are from this name, if they're a near spelling of it or a part of it.
pub fn distance_if_near(written: Str, name: Str) -> Int? {
  if is_inside(written, name) or is_misspelled(written, name) {
    edit_distance(written, name)
  } else {
    none
  }
}

fn is_inside(piece: Str, whole: Str) -> Bool { piece.size >= 4 and whole.contains(piece) }

pub const max_slips = 2

fn is_misspelled(a: Str, b: Str) -> Bool {
  allowed = if min(a.size, b.size) > 5 { max_slips } else { 1 }
  (a.size - b.size).abs() <= allowed and edit_distance(a, b) <= allowed
}

// The fewest insertions, deletions, changes and swaps of neighbors that turn one into the other.
fn edit_distance(a: [u8], b: [u8]) -> Int {
  var two_back = List<Int>(), previous = List.filled_by(b.size + 1, j => Int(j))
  for i in 0..a.size {
    var row: List<Int> = [i + 1]
    for j in 0..b.size {
      var best =
        min(previous[j] + if a[i] == b[j] { 0 } else { 1 }, min(previous[j + 1], row[j]) + 1)
      if i > 0 and j > 0 and a[i] == b[j - 1] and a[i - 1] == b[j] {
        best = min(best, two_back[j - 1] + 1)
      }

      row.push(best)
    }

    two_back = replace(edit previous, row)
  }

  previous[b.size]
}

expect ["Tebt", "Tbeet", "tebet", "Tebet Raya"].all(written => is_worth_offering(written, "Tebet"))
expect not is_worth_offering("Tegal", "Tebet") and edit_distance("kitten", "sitting") == 3
expect is_worth_offering("tebet siti", "tebet") and distance_if_near("tebet siti", "tebet") is none
