// These tests run the real main on a fake terminal. Time is simulated, so waiting takes no time.
// Each runs as it's written, since the program would rightly keep running if a key were lost.
import sockets { FakeSignals }
import system { FakeDisk, FakeEnv, FakeLog, FakeStdin, FakeStdout }
import tasks
import unix { FakeTerminal }
import ./helpers { sample_places }

fn disk_with_places() -> FakeDisk {
  var disk = FakeDisk.new()
  disk.files["places.csv"] = copy sample_places
  disk
}

with Env = FakeEnv { vars: Map(), arguments: ["places.csv", "batch.txt", "slips.txt"] },
  Fs, Disk, FileInfo, FileControl = disk_with_places(),
  Log = FakeLog.new(),
  Signals = FakeSignals.new(),
  Stdin = FakeStdin { input: [], stays_open: true },
  Stdout, Console = FakeStdout.new(),
  Terminal = FakeTerminal.new()

const quit = "\x11"

fn has_logged(text: Str) -> Bool { Log.lines.any(line => line.contains(text)) }

test "Ctrl-Q saves the batch and its slips, and the terminal is put back" {
  run_as_written()
  Stdin.after(100ms, "jl kemuning 5{quit}")
  expect main() == 0 and Terminal.mode is :normal
  expect Stdout.out.contains("Courier")
  expect Fs.files["batch.txt"] == "jl kemuning 5"
  expect Fs.files["slips.txt"].contains("Kel. Pejaten Timur*")
}

test "what's typed is on disk within a second, with no key for it" {
  run_as_written()
  Stdin.after(100ms, "jl kemuning 5")
  Stdin.after(5s, quit)
  (code, saved) = tasks.all(main, () => {
    _ = tasks.sleep(1100ms)
    (io.read_text("batch.txt"), io.read_text("slips.txt"))
  })

  expect code == 0 and saved.0 == "jl kemuning 5" and saved.1.contains("Jl. Kemuning No. 5")
}

test "Ctrl-C isn't a success, but loses nothing" {
  run_as_written()
  Stdin.after(100ms, "halo\x03")
  expect main() == 130 and Fs.files["batch.txt"] == "halo"
}

test "after SIGTERM, the work is saved and the terminal is put back" {
  run_as_written()
  Stdin.after(100ms, "halo")
  Signals.after(200ms, :term)
  _ = main()
  expect Terminal.mode is :normal and Signals.exit_signal == :term
  expect Fs.files["batch.txt"] == "halo"
}

test "a batch that isn't edited is left exactly as it was" {
  run_as_written()
  original = "\u{feff}jl kemuning 5\r\n\r\nhalo\r\n"
  Fs.files["batch.txt"] = copy original.bytes
  Stdin.after(3s, quit)
  expect main() == 0 and Fs.files["batch.txt"] == original
  expect Fs.files["slips.txt"].contains("1 ready, 1 in doubt")
}

test "a batch that can't be saved is printed at the end" {
  run_as_written()
  Fs.files["batch.txt"] = []
  Fs.free_bytes = 0
  Stdin.after(100ms, "jl kemuning 5")
  Stdin.after(3s, quit)
  expect main() == 1 and has_logged("it's printed above")
  expect Stdout.out.contains("Not saved") and Stdout.out.ends_with("jl kemuning 5\n")
}

test "arguments in the wrong order overwrite nothing" {
  run_as_written()
  Fs.files["slips.txt"] = copy "jl kemuning 5".bytes
  expect main() == 1
    and has_logged("holds something else")
    and Fs.files["slips.txt"] == "jl kemuning 5"

  Env.arguments = ["places.csv", "new.txt", "./new.txt"]
  expect main() == 1 and has_logged("different files")
}

test "it says so if there's no terminal" {
  Terminal.attached = false
  expect main() == 1 and has_logged("can't use the terminal")
}

test "a damaged place list is reported with its line" {
  run_as_written()
  Fs.files["places.csv"].extend("P,C,D,N,123,\n")
  expect main() == 1 and has_logged("on line 45 isn't five digits")
}

test "the list's Jl. D.I. Panjaitan is found in a pasted batch, with or without its dots" {
  run_as_written()
  Fs.files["places.csv"].extend(
    "DKI Jakarta,Jakarta Timur,Kramat Jati,Cawang,13630,D.I. Panjaitan\n"
  )
  text = ["DI.", "DI", "D.I."].map(initials => "Jl. {initials} Panjaitan no 3 Cawang").join("\n\n")
  Stdin.after(100ms, "\x1b[200~{text}\x1b[201~{quit}")
  expect main() == 0 and Fs.files["batch.txt"] == text and Fs.files["slips.txt"].contains("3 ready")
}

test "a batch that's deleted after it was saved is written again at the end" {
  run_as_written()
  text = "jl kemuning 5\n\njl kemuning 7\n\njl senopati 4"
  Stdin.after(100ms, "\x1b[200~{text}\x1b[201~")
  Stdin.after(3500ms, quit)
  (code, saved) = tasks.all(main, () => {
    _ = tasks.sleep(3400ms)
    held = io.read_text("batch.txt")
    io.remove("batch.txt")
    held
  })

  expect code == 0 and saved == text and Fs.files["slips.txt"].contains("3 ready")
  expect Fs.files.get("batch.txt") == text.bytes
}

type Exit = ctrl_q | ctrl_c | sigterm | hangup

// What happens to the batch file between the last save and the exit.
table Mishap   | is_in_file: Bool {
  nothing      | true
  deleted      | true
  no_room_left | false
  replaced     | false
  emptied      | false
}

fn befall(mishap: Mishap) {
  match mishap {
    :nothing => {}
    :deleted => io.remove("batch.txt")
    :no_room_left => {
      io.remove("batch.txt")
      Fs.free_bytes = 0
    }
    :replaced => io.save("batch.txt", "someone else's")
    :emptied => io.save("batch.txt", "")
  }
}

test "at any exit the batch is in its file or printed, whatever has become of the file" {
  run_as_written()
  (exit, mishap, typed) = (each(Exit.all), each(Mishap.all), each("", "halo "))
  Fs.files["batch.txt"] = copy "jl kemuning 5".bytes
  if not typed.is_empty() { Stdin.after(100ms, typed) }
  match exit {
    :ctrl_q => Stdin.after(5s, quit)
    :ctrl_c => Stdin.after(5s, "\x03")
    :sigterm => Signals.after(5s, :term)
    :hangup => Signals.after(5s, :hup)
  }

  (code, left) = tasks.all(main, () => {
    _ = tasks.sleep(2500ms)
    befall(mishap)
    Fs.files.get("batch.txt").map(held => held.utf8_lossy())
  })

  text = "{typed}jl kemuning 5"
  held = Fs.files.get("batch.txt").map(bytes => bytes.utf8_lossy())
  expect held == if mishap.is_in_file { text } else { left }
  expect Stdout.out.ends_with("{text}\n") == not mishap.is_in_file
  expect (code == 1 and has_logged("it's printed above")) == not mishap.is_in_file
}

test "a confirmed address is still ready when the batch is opened again" {
  run_as_written()
  Fs.files["batch.txt"] = copy """
    Pak Budi jl senopati no 4 cod 150rb

    Bu Siti jl melati tebet cod 50rb

    Bu Ani jl mawar no 7 tebet
    """.bytes
  Stdin.after(100ms, "\x0e\x1bOR{quit}")
  expect main() == 0
  slips = io.read_text("slips.txt")
  expect slips.contains("\n2 ready, 1 in doubt,") and slips.contains("ready slips: Rp 200.000\n")
  expect slips.contains("COD         Rp 50.000\nConfirmed   by phone\n")

  io.remove("slips.txt")
  Stdin.after(100ms, quit)
  expect main() == 0 and io.read_text("slips.txt") == slips
}
