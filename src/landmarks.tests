// What a landmark or a remark says, which has to stay in the directions.
import ./helpers { summary }

const in_tebet: List<Text> = [
  "Kel. Tebet Barat*, Kec. Tebet",
  "Jakarta Selatan*, DKI Jakarta*, 12810*",
]

test "a house number right after a landmark's street stays with it" {
  expect summary("jl melati tebet, seberang jl mawar no 7")
    == ["READY", "Jl. Melati"] + in_tebet + ["seberang jl mawar no 7"]
  expect summary("jl melati no 3 tebet, seberang jl mawar no 7")
    == ["READY", "Jl. Melati No. 3"] + in_tebet + ["seberang jl mawar no 7"]
}

test "after a comma, or after a landmark's alley, it's the address's" {
  expect summary("jl melati tebet, seberang jl mawar, no 7")
    == ["READY", "Jl. Melati No. 7"] + in_tebet + ["seberang jl mawar"]
  expect summary("jl melati samping gg 3 no 7 tebet")
    == ["READY", "Jl. Melati No. 7"] + in_tebet + ["samping gg 3"]
}
