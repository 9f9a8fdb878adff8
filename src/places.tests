const header = "province,city,district,neighborhood,postal_code,street\n"

fn names_at(list: PlaceList, level: Level) -> List<Text> {
  list.places.filter(place => place.level == level).map(place => place.name)
}

test "rows share the places above them" {
  list = PlaceList.from_csv("{header}P,C,D,N,11111,Melati\nP,c, D ,N,11111,Jl.  Mawar\n")
  expect list.entries.size == 2 and list.entries[0].neighborhood == list.entries[1].neighborhood
  expect names_at(list, :street) == ["Melati", "Mawar"] and names_at(list, :city) == ["C"]
}

test "one name under two parents is two places" {
  list = PlaceList.from_csv("{header}P,C,D,Sukamaju,11111,\nP,C,E,Sukamaju,11111,\n")
  expect names_at(list, :neighborhood) == ["Sukamaju", "Sukamaju"]
  expect names_at(list, :postal_code) == ["11111"] and list.entries[0].street is none
}

test "aliases are gathered from every row" {
  list = PlaceList.from_csv("{header}P|One,C,D,N,11111,\nP|Two|One,C,D,M,11111,\n")
  expect list.places[0].name == "P" and list.places[0].aliases == ["One", "Two"]
}

test "a spreadsheet's file is read, with its columns in any order and no streets" {
  text = "\u{feff}Postal code;Neighborhood;District;City;Province\r\n11111;N;D;C;P\r\n;;;;\r\n"
  list = PlaceList.from_csv(text)
  expect list.entries.size == 1 and names_at(list, :district) == ["D"]
}

test "a damaged list is refused" {
  expect PlaceList.from_csv("province,city\nP,C\n") fails ListError.missing_column(:neighborhood)
  expect PlaceList.from_csv("{header}P,C,,N,11111,\n") fails ListError.empty_cell(2, :district)
  expect PlaceList.from_csv("{header}P,C,D,N,1111,\n") fails ListError.bad_postal_code(2)
  expect PlaceList.from_csv(header) fails ListError.no_places
}

test "a label in a cell isn't part of the name, and another level's label is" {
  list = PlaceList.from_csv("{header}Provinsi Bengkulu,C,Kec Gading,Jalan Gedang,38225,Jl.Melati\n")
  expect list.places.map(place => place.name)
    == ["Bengkulu", "C", "Gading", "Jalan Gedang", "Melati", "38225"]
}

const label_spellings: List<(Level, Text)> = [
  (:street, "Jl Jln Jalan JLAN"),
  (:neighborhood, "Kel Kelurahan KLRHN"),
  (:district, "Kec Kecamatan KCMTN"),
  (:province, "Prov Provinsi PROPINSI"),
]

test "a list reads the same with any label of a cell's own level, and keeps any other" {
  for (level, spellings) in label_spellings {
    for label in spellings.words() {
      for glue in [" ", ".", ". ", "  "] {
        cell = "{label}{glue}Satu Dua"
        list = PlaceList.from_csv("{header}{cell},{cell},{cell},{cell},11111,{cell}\n")
        for place in list.places.filter(place => place.level is not :postal_code) {
          expect place.name
            == if place.level == level { "Satu Dua" } else { cell.replace("  ", " ") }
        }
      }
    }
  }
}

test "a name that only begins like a label is whole" {
  list = PlaceList.from_csv("{header}P,C,Kecapi,Desa Baru,11111,Jalan\nP,C,D,Kel-Ok,11111,Jalan2\n")
  expect names_at(list, :district) == ["Kecapi", "D"]
  expect names_at(list, :neighborhood) == ["Desa Baru", "Kel-Ok"]
  expect names_at(list, :street) == ["Jalan", "Jalan2"]
}
