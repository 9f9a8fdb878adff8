// Numbers that stand side by side, and which part each belongs to.
import ./helpers { sample_atlas }
import ./slip { Atlas, Slip }

// What the customer wrote, a part at a time, as the slip prints it.
fn written_in(message: Str, atlas: Atlas) -> List<Text> {
  Slip.new(message, atlas).fields.filter(field => not field.is_filled).map(field => field.text())
}

fn written(message: Str) -> List<Text> { written_in(message, sample_atlas()) }

test "a distance isn't read into the part before it" {
  expect written("rt 3 50 m dari masjid") == ["RT 003", "50 m dari masjid"]
  expect written("blok c 50 m dari masjid") == ["Blok C", "50 m dari masjid"]
  expect written("0812 3456 7890 50 m dari masjid") == ["0812 3456 7890", "50 m dari masjid"]
  expect written("jl melati 100 m sebelum halte") == ["Jl. Melati", "100 m sebelum halte"]
}
