// The name after a form's "Nama:", which may be a place's name too.
import ./helpers { asked, summary }

test "a surname that's also a neighborhood doesn't settle the address" {
  message = "Nama: Dewi Cikini\nAlamat: jl melati no 5"
  expect summary(message)[..2] == ["IN DOUBT", "Dewi Cikini"]
  expect asked(message)
    == ["Which neighborhood is it: Kel. Tebet Barat (Kec. Tebet) or Kel. Cikini (Kec. Menteng)?"]
}

test "one that's a district is asked about if it doesn't fit" {
  message = "Nama: Dewi Tebet\nAlamat: jl melati no 5, 10330"
  expect summary(message)[..2] == ["IN DOUBT", "Dewi Tebet"]
  expect asked(message)
    == ["Dewi Tebet mentions Kec. Tebet, but the rest is elsewhere. Is it Kec. Menteng?"]
}

test "the address may follow the name on its line" {
  expect summary("Nama: Dewi jl melati no 5 tebet")[..3] == ["READY", "Dewi", "Jl. Melati No. 5"]
}
