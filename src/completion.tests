import ./helpers { sample_atlas }

// The message as each completion would leave it. A bar marks the cursor.
fn completed(marked: Str) -> List<Text> {
  message = marked.replace("|", "")
  completions(sample_atlas(), message, marked.cut('|').0.size).map(choice => {
    "{message[..choice.start]}{choice.text}{message[choice.end..]}"
  })
}

test "a label says which kind of name to complete" {
  expect completed("kec keb|") == ["kec Kebayoran Baru", "kec Kebayoran Lama"]
  expect completed("jl tebet barat d|") == ["jl Tebet Barat Dalam"]
  expect completed("jl sudi|r 5") == ["jl Jenderal Sudirman 5"]
}

test "the rest of the message narrows it down" {
  expect completed("jl mel|").size == 2 and completed("jl mel| 5 tebet") == ["jl Melati 5 tebet"]
  expect completed("kec menteng kel.|") == ["kec menteng kel. Cikini", "kec menteng kel. Menteng"]
  expect completed("kel |, menteng") == ["kel Cikini, menteng", "kel Menteng, menteng"]
  expect completed("cikini 1|") == ["cikini 10330"]
}

test "a name with no label is given one" {
  expect completed("jl anyelir 5 pondok p|") == ["jl anyelir 5 Kel. Pondok Pinang"]
  expect completed("zzz|").is_empty() and completed("|").is_empty()
}
