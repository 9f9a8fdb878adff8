import unicode
import ./helpers { drawn_messages, sample_atlas }

// The message as each completion would leave it. A bar marks the cursor.
fn completed(marked: Str) -> List<Text> {
  message = marked.replace("|", "")
  completions(sample_atlas(), message, marked.cut('|').0.size).map(choice => {
    "{message[..choice.start]}{choice.text}{message[choice.end..]}"
  })
}

test "a label says which kind of name to complete" {
  expect completed("kec keb|") == ["kec Kebayoran Baru", "kec Kebayoran Lama"]
  expect completed("jl tebet barat d|") == ["jl Tebet Barat Dalam"]
  expect completed("jl sudi|r 5") == ["jl Jenderal Sudirman 5"]
}

test "the rest of the message narrows it down" {
  expect completed("jl mel|").size == 2 and completed("jl mel| 5 tebet") == ["jl Melati 5 tebet"]
  expect completed("kec menteng kel.|") == ["kec menteng kel. Cikini", "kec menteng kel. Menteng"]
  expect completed("kel |, menteng") == ["kel Cikini, menteng", "kel Menteng, menteng"]
  expect completed("cikini 1|") == ["cikini 10330"]
}

test "a name with no label is given one" {
  expect completed("jl anyelir 5 pondok p|") == ["jl anyelir 5 Kel. Pondok Pinang"]
  expect completed("zzz|").is_empty() and completed("|").is_empty()
}

test "a completion doesn't run into the word after it" {
  expect completed("kel |menteng")[0] == "kel Cikini menteng"
  expect completed("jl swadaya |5 12510") == ["jl Swadaya I 5 12510", "jl Swadaya II 5 12510"]
}

fn keys(text: Str) -> List<Text> { words.split(text).map(word => word.key) }

test "a completion keeps what was typed of the name, and every other word" (seed: u64) {
  set_time_limit(120s)
  atlas = sample_atlas()
  message = drawn_messages(seed, 1)[0]
  for (cursor, _) in unicode.char_indices(message) {
    for choice in completions(atlas, message, cursor).first_items(3) {
      (before, after) = (message[..choice.start], message[choice.end..])
      expect keys("{before}{choice.text}{after}") == keys(before) + keys(choice.text) + keys(after)
      expect keys(before) + keys(message[choice.start..choice.end]) + keys(after) == keys(message)
      expect choice.text.lower_ascii().contains(message[choice.start..choice.end].lower_ascii())
    }
  }
}

test "a name that was begun with an abbreviation is completed, and not written twice" {
  expect completed("jl jend sudi|") == ["jl jend Sudirman"]
  expect completed("kec kby ba|") == ["kec kby Baru"]
}

test "a house number isn't the start of a postal code" {
  expect completed("jl kemuning no 1|").is_empty()
}
