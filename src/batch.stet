// A batch of messages, each with its slip.
import ./amounts { in_rupiah }
import ./confirmation { starts_with_source }
import ./fields { is_for_printing }
import ./slip { Atlas, Slip, Status, as_printed, filled_mark, heading_width }
import ./words { is_unseen }

// `start` and `end` are byte offsets in the batch's text.
pub data Message { start: Size, end: Size, content: Frozen<Content> }

// What a message keeps for as long as it isn't edited, wherever it moves in the batch.
pub data Content { text: Text, slip: Slip }

pub type Batch { pub readonly text: Text = "", pub readonly messages: List<Message> = [] }

pub fn Batch.new() -> Batch { Batch {} }

// Reading a message is the slow part, so those that haven't changed keep their slips.
pub fn Batch.with_text(self, take text: Text, atlas: Atlas) -> Batch {
  // The harm: what's saved isn't what was typed.
  claim result.text == old text

  // The harm: a message that has been edited goes out with its old slip.
  claim every message in result.messages {
    message.content.text == result.text[message.start..message.end]
  }

  claim if every message in @messages {
    message.content.slip == Slip.new(message.content.text, atlas)
  } {
    every message in result.messages {
      message.content.slip == Slip.new(message.content.text, atlas)
    }
  }

  ranges = message_ranges(text)
  var messages = List<Message>()
  for at, (start, end) in ranges {
    written = text[start..end]

    // One edit leaves each other message as far from the start, or from the end, as it was.
    candidates = [at, at + @messages.size - ranges.size]
    kept = candidates.first_where(
      old_at => @messages.get(old_at) is some(old_message) and old_message.content.text == written
    )
    content = if kept is some(old_at) {
      @messages[old_at].content
    } else {
      Frozen.of(Content { text: written, slip: Slip.new(written, atlas) })
    }

    messages.push(Message { start, end, content })
  }

  Batch { text, messages }
}

// A message ends at a blank line, or where the next one's list number or chat timestamp begins.
fn message_ranges(text: Str) -> List<(Size, Size)> {
  var ranges = List<(Size, Size)>(), start = 0, is_open = false
  for line in text.split('\n') {
    end = start + line.size
    if line.chars.all(is_unseen) {
      is_open = false
    } else if is_open and not starts_with_source(line) {
      ranges[ranges.size - 1].1 = end
    } else {
      ranges.push((start, end))
      is_open = true
    }

    start = end + 1
  }

  ranges
}

// The position of the message that's at this offset, or else of the one before it.
pub fn Batch.message_near(self, offset: Size) -> Size? {
  if @messages.is_empty() { return none }
  max(@messages.partition_point(message => message.start <= offset) - 1, 0)
}

pub fn Message.status(self) -> Status { @content.slip.status() }

pub fn Batch.count(self, status: Status) -> Size {
  @messages.count(message => message.status() == status)
}

pub fn Batch.summary(self) -> Text {
  "{@count(:ready)} ready, {@count(:in_doubt)} in doubt, {@count(:conflict)} in conflict"
}

pub fn Batch.cod_total(self) -> Int {
  // The harm: the total counts a parcel that isn't going out, or misses one that is.
  claim result
    == @messages
      .map(message => message.content.slip)
      .filter(slip => slip.questions.is_empty())
      .filter_map(slip => slip.cod())
      .sum()

  @messages.sum(message => if message.status() is :ready {
    Int(message.content.slip.cod() else 0)
  } else {
    0
  })
}

// The total as the screen and the slips show it, or none if it's zero.
pub fn Batch.cod_summary(self) -> Text? {
  total = @cod_total()
  if total == 0 { none } else { "COD on ready slips: {in_rupiah(total)}" }
}

const slips_title = "DELIVERY SLIPS"
const slips_legend = "{filled_mark} marks what was filled in from the place list."

// Whether these bytes begin as `slips_text` does.
pub fn are_slips(contents: [u8]) -> Bool {
  lines = contents.split('\n')
  lines.get(0)?.trim_end() == slips_title.bytes and lines.get(2)?.trim_end() == slips_legend.bytes
}

// All the slips as they're printed, each with its questions.
pub fn Batch.slips_text(self) -> Text {
  claim every message in @messages { is_printed_in(result, message.content.slip) }

  var text = "{slips_title}\n{@summary()}\n{slips_legend}\n"

  // This comes last, so that `are_slips` knows a file with or without it.
  if @cod_summary() is some(line) { text.add("{line}\n") }
  for at, message in @messages {
    text.add("\n{"--- {at + 1}: {message.status().title} ".pad_end(60, '-')}\n")
    text.add(with_questions(message.content.slip))
  }

  text
}

fn with_questions(slip: Slip) -> Text {
  claim is_printed_in(result, slip)

  heading = "Question".pad_end(heading_width)
  slip.text() + slip.questions.map(question => "{heading}{question.text}\n").join("")
}

spec fn is_printed_in(text: [u8], slip: Slip) -> Bool {
  (every field in slip.fields {
    if is_for_printing(field) { text.contains(as_printed(field)) }
  }) and every question in slip.questions { text.contains(question.text) }
}
