import ./helpers { sample_list }

fn clue_for(list: PlaceList, name: Str) -> Clue {
  var clue: Clue = Set()
  for id: PlaceId, place in list.places {
    if place.name == name { clue.add(id) }
  }

  clue
}

test "the rest of an address tells streets with one name apart" {
  list = sample_list()
  melati = clue_for(list, "Melati")
  expect entries_fitting(list, [melati]).size == 2
  expect sole_place(entries_fitting(list, [melati]), :neighborhood) is none

  fitting = entries_fitting(list, [melati, clue_for(list, "Tebet")])
  expect sole_place(fitting, :postal_code) is some(id) and list.places[id].name == "12810"
}

test "neighborhoods that share a name aren't one place" {
  list = sample_list()
  fitting = entries_fitting(list, [clue_for(list, "Sukamaju")])
  expect places_at(fitting, :neighborhood).size == 3 and sole_place(fitting, :neighborhood) is none
  expect sole_place(fitting, :province) is not none
}

test "nothing fits a contradiction, an unlisted name or no clues" {
  list = sample_list()
  tebet = clue_for(list, "Tebet")
  expect can_agree(list, tebet, clue_for(list, "12810"))
  expect not can_agree(list, tebet, clue_for(list, "10330"))
  expect entries_fitting(list, [tebet, Set()]).is_empty() and entries_fitting(list, []).is_empty()
}
