import system { FakeDisk }
import tasks
import ./helpers { batch_of }

with Fs, Disk, FileInfo, FileControl = FakeDisk.new()

fn paths() -> Paths {
  Paths { places: "places.csv", batch: "batch.txt", slips: "slips.txt" }
}

test "the slips follow each change to the batch" {
  var (files, _) = open(paths())
  for text in ["jl kemuning 5", "jl kemuning 7"] {
    files.save(paths(), batch_of(text))
    expect io.read_text("batch.txt") == text
      and io.read_text("slips.txt") == batch_of(text).slips_text()
  }
}

test "of two dispatchers who save one batch at once, one is told, and the other loses nothing" {
  simulate(only: [], () => {
    opened = [open(paths()).0, open(paths()).0]
    are_saved = tasks.map([0, 1], desk => {
      var files = copy opened[desk]
      files.save(paths(), batch_of("desk {desk}")) catch _ {}
      files.has_saved(batch_of("desk {desk}"))
    })

    expect are_saved.count(is_saved => is_saved) == 1
    expect io.read_text("batch.txt") == if are_saved[0] { "desk 0" } else { "desk 1" }
  })
}

test "a failing disk never tears the batch, and saving recovers" {
  var (files, _) = open(paths())
  simulate(() => {
    for text in ["satu", "dua"] {
      files.save(paths(), batch_of(text)) catch _ {}
    }
  })

  expect io.read_text("batch.txt") is "" | "satu" | "dua"

  files.save(paths(), batch_of(""))
  expect io.read_text("batch.txt") == "" and io.read_text("slips.txt") == batch_of("").slips_text()
}

test "a file that takes the place of the slips while the editor is open isn't overwritten" {
  var (files, _) = open(paths())
  files.save(paths(), batch_of("satu"))
  io.save("slips.txt", "my own notes")
  expect files.save(paths(), batch_of("dua")) fails Refusal.not_slips
  expect io.read_text("slips.txt") == "my own notes" and io.read_text("batch.txt") == "dua"
}

test "a batch that's headed like the slips opens again" {
  text = "DELIVERY SLIPS for Monday\n\njl kemuning 5"
  var (files, _) = open(paths())
  files.save(paths(), batch_of(text))
  expect open(paths()).1 == text
}

test "a text that isn't slips is never overwritten, and is always a batch" (rest: Text) {
  for start in ["x", "DELIVERY SLIPS", "DELIVERY SLIPS\n", "DELIVERY SLIPS\n1 ready\n"] {
    text = start + rest
    io.save("batch.txt", "")
    io.save("slips.txt", batch_of("satu").slips_text())
    var (files, _) = open(paths())

    io.save("slips.txt", text)
    expect open(paths()) fails Refusal.not_slips
    expect files.save(paths(), batch_of("dua")) fails Refusal.not_slips
    expect io.read_text("slips.txt") == text

    io.remove("slips.txt")
    io.save("batch.txt", text)
    _ = open(paths())
  }
}

test "the slips of any batch are known for slips, with either line ending" (text: Text) {
  for ending in ["\n", "\r\n"] {
    slips = batch_of(text).slips_text().replace("\n", ending)
    io.save("slips.txt", slips)
    io.save("batch.txt", slips)
    expect open(paths()) fails Refusal.is_slips
  }
}

test "slips from before there were totals are overwritten, and so are those with one" {
  io.save(
    "slips.txt",
    "DELIVERY SLIPS\n0 ready, 0 in doubt, 0 in conflict\n* marks what was filled in from the place list.\n",
  )
  for text in ["jl senopati 4 cod 150rb", "jl senopati 4"] {
    var (files, _) = open(paths())
    files.save(paths(), batch_of(text))
    expect io.read_text("slips.txt").contains("COD on ready slips") == text.contains("cod")
  }
}
