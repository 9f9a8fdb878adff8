import ./helpers { sample_list }
import ./names { Names }

fn certain_names(text: Str) -> List<Text> {
  list = sample_list()
  judge(list, parts.parse(text, list, Names.new(list)).parts).certain
    .map(((_, id)) => list.places[id].name)
}

fn conflicts(text: Str) -> List<(Size, Size)> {
  list = sample_list()
  judge(list, parts.parse(text, list, Names.new(list)).parts).conflicts
}

test "one fitting entry settles everything" {
  expect certain_names("jl melati tebet")
    == ["Melati", "Tebet Barat", "Tebet", "Jakarta Selatan", "DKI Jakarta", "12810"]
}

test "with several, only what they share is certain" {
  expect certain_names("jl mawar") == ["Tebet", "Jakarta Selatan", "DKI Jakarta"]
  expect certain_names("40392") == ["Majalaya", "Kabupaten Bandung", "Jawa Barat", "40392"]
  expect certain_names("pagar biru").is_empty()
}

test "a conflict names both sides, and settles nothing" {
  expect conflicts("kec tebet 10330") == [(0, 1), (1, 0)]
  expect certain_names("kec tebet 10330").is_empty()
  expect conflicts("kec tebet kec menteng") == [(0, 1), (1, 0)]
}

test "an unlisted street holds things up, unless it's checked or its area has no streets listed" {
  expect certain_names("jl anyelir tebet barat").is_empty()
  expect certain_names("jl anyelir tebet barat [street checked]").has("12810")
  expect certain_names("jl anyelir ragunan").has("12550")
  expect certain_names("jl melati ragunan").has("12550")
}

test "checking the street doesn't hide a conflict" {
  expect conflicts("jl melati kec tebet 10330 [street checked]") == [(1, 2), (2, 1)]
}
