// Keeps the batch and its slips on disk.
import io
import ./batch { Batch, are_slips }

pub type Refusal = changed_elsewhere | not_slips | is_slips | same_file

pub Refusal is Shown {
  fn text(self) -> LogLine {
    match self {
      :changed_elsewhere => "another program has changed the batch file"
      :not_slips => "SLIPS is a file that holds something else, so it won't be overwritten"
      :is_slips => "BATCH is a file of slips"
      :same_file => "PLACES, BATCH and SLIPS have to be different files"
    }
  }
}

pub data Paths { places: Path, batch: Path, slips: Path }

pub type Files {
  // What the batch file may hold, unless someone else has changed it: what was last read or saved,
  // and whatever a failed save has tried since, as that may have gone through.
  own_versions: List<Frozen<Text>>,
  saved_text: Frozen<Text>,
  has_current_slips: Bool = false,
}

// Returns the batch's text too. A missing batch is created, so that a bad path is found out before
// any work has been done.
pub fn open(paths: Paths) -> (Files, Text) {
  check_replaceable(io.read(paths.slips) catch io.Error { reason: :missing, .. } { [] })

  if not io.exists(paths.batch) { io.save_new(paths.batch, "") }
  if io.is_same_file(paths.batch, paths.slips) or io.is_same_file(paths.batch, paths.places) {
    fail Refusal.same_file
  }

  contents = io.read_text(paths.batch)
  if are_slips(contents) { fail Refusal.is_slips }
  text = contents.trim_prefix("\u{feff}").replace("\r\n", "\n").replace("\r", "\n")
  (Files { own_versions: [Frozen.of(contents)], saved_text: Frozen.of(text) }, text)
}

// `held` is what the slips file has in it now.
fn check_replaceable(held: [u8]) {
  if not held.is_empty() and not are_slips(held) { fail Refusal.not_slips }
}

fn Files.has_saved(self, batch: Batch) -> Bool {
  @own_versions.size == 1 and batch.text == @saved_text.value
}

// Writes whatever has changed since the last call.
pub fn Files.save(edit self, paths: Paths, batch: Batch) {
  if not @has_saved(batch) { @save_batch(paths.batch, batch.text) }
  if not @has_current_slips {
    slips = batch.slips_text()
    io.update(paths.slips, wait: 1s, had => {
      check_replaceable(had else [])
      copy slips.bytes
    })

    @has_current_slips = true
  }
}

// Fails unless the batch is then in its file. Unlike `save`, it looks at the file even if nothing
// has been edited, since another program may have removed or changed it.
pub fn Files.keep_batch(edit self, path: Path, batch: Batch) {
  if not (@has_saved(batch) and io.exists(path) and io.read(path) == @own_versions[0].value.bytes) {
    @save_batch(path, batch.text)
  }
}

fn Files.save_batch(edit self, path: Path, text: Str) {
  version: Frozen<Text> = Frozen.of(text)
  if @own_versions.size == 1 or @own_versions.last() != version { @own_versions.push(version) }
  io.update(path, wait: 1s, had => {
    if had is some(bytes) and not @own_versions.any(own => own.value.bytes == bytes) {
      fail Refusal.changed_elsewhere
    }

    copy text.bytes
  })

  self = Files { own_versions: [version], saved_text: version }
}
