# Notes

## Open questions about the spec
- **Is the block in "dekat masjid blok a2" in a landmark?** Here it's a landmark's only right after
  a word such as "dekat", as in "sebelah blok a2". Any other is printed in the address, so beside
  Blok A1 it's asked about.

## Rules that must always hold
1. Every word that the customer wrote ends up in a part or the directions. The sender, with its
   headings, and the COD count as parts.
2. A place is filled in for me only when exactly one entry fits the rest of the address.
3. My customer's district and postal code are always shown if they conflict, and neither is
   corrected for me. Rules 6 to 11 are also about what's outside a sender's section.
4. An address is either ready, or has a specific question that I can ask.
5. My batch changes only when I change it, and what I typed isn't lost. When I quit, it's in its
   file or printed for me.
6. A name that's followed by a house number or a like part, as set out below, appears whole on the
   slip, in its own address part. It's the same whether a comma or a line break comes between them.
7. A district that doesn't fit the postal code is never hidden by being read into a name, when it's
   the only district or neighborhood in the message.
8. A ready slip never shows a street with words that I didn't write, beyond the spelling out that's
   allowed below.
9. A mobile number that fits README.md's rule is whole on the To row, and no Ctrl-O answer changes
   its digits. One that's the sender in a chat's timestamp line is whole on the From row.
10. A postal code that conflicts with the district is still shown when it's written just before or
    after a complete mobile number.
11. A landmark's house number or neighborhood, as set out below, never becomes my customer's, and
    its words stay in the directions.
12. Nothing in a sender's section gets onto the To or Address rows, settles a place or raises a
    conflict.
13. A COD row shows exactly the amount that was written, and the total is exactly the sum of the
    ready slips' COD rows.
14. A Ctrl-O answer settles its question, and changes neither the sender nor the COD. One that makes
    several messages leaves each sender and COD whole in one of them.
15. F3 changes no other message, and no word of its own but the mark. The mark stays until I take it
    off, and the address is printed as it is without it.
16. No Ctrl-O answer takes a word out of my batch, beyond the place that it replaces as set out
    below.
17. An amount that's headed as a COD fee is never on a COD row or in the total.
18. A district and a postal code that conflict are always shown, even on a confirmed slip. A phone
    call never settles a listed district against a listed postal code. A district or a code that the
    list lacks is no such conflict, apart from the rule below on one that starts with a listed one.

## Other rules
- "One entry" is one place in the hierarchy. Ten listed streets in one neighborhood still mean one
  district, so that is filled in. Two neighborhoods that share a name are two places, so neither is.
- The list is trusted to be complete, but for the rule below on a street that's the only listed
  place. A street that's listed once settles the address. A district that isn't listed, written with
  no "Kec.", goes to the directions and raises no conflict.
- A message ends at a blank line, or before a line that starts with a list number or a WhatsApp
  timestamp. A tab or an invisible character counts as a space there. A timestamp has a date and a
  time, and no letters but AM or PM.
- The screen and the questions are in English. Addresses keep their Indonesian labels.
- Labels are tidied ("jln" becomes "Jl.", and "No HP:" becomes the To row, as does "No." before a
  phone number). Directions keep their own spelling and order. An address part that's written twice
  is printed once, but a direction is printed as often as it's written, even "titip satpam".
- An area that has a label and isn't listed raises a question, even if it starts with a color or the
  like, as "Kec. Ujung Berung" does, or is on the line below a form's heading such as "Kota:".
- If an unlisted district starts with a listed one that doesn't fit a listed postal code, the slip
  is a CONFLICT, and a question names both, whatever else the message names. It's excused only if it
  starts with a longer listed name that fits the code, as "kec menteng dalam 12870" does. Ctrl-O
  offers to change either side.
- "Kodya" and "Kotamadya" mean Kota. A Kota is never taken for a Kabupaten, or the other way round.
  In "Kota: Kab. Bandung" the second title counts, and "Kota/Kab:" alone allows either.
- "RW/RT 05/03" has the RW first. "Km 12,5" keeps its decimals. Two letters with no digit aren't a
  house number ("no sy"), unless they're a Roman numeral.
- A distance after a space goes to the directions, and not into the part before it. It's a number
  with "meter", with "m" or "km" and then "dari", "dr", "sebelum", "setelah" or "sesudah", or one
  digit with "rumah dari".
- Unless it's confirmed, a ready address has one neighborhood and one postal code, a street, an
  alley or a complex, and a house number, a block or a landmark. RT and RW are optional.
- When the street is the only listed place in a message, and some stretch of its directions isn't a
  landmark, an address that would be ready is in doubt. Its question names the neighborhood, the
  district and the city. The starred places stay, and Ctrl-O offers the neighborhood.
- A comma ends a stretch of the directions, and so does the start of a landmark after unknown words.
  So "dpn masjid, titip satpam" and "surabaya dpn masjid" each have a stretch that isn't a landmark.
- A landmark runs from a word such as "dekat" or "masjid" to the next comma, bracket or line break.
  Everyday words and a distance may lead up to it, as in "rumah pagar biru".
- The words in README.md that describe a road or a floor do so after any spelling of the label, such
  as "jln", "gg", "lorong" or "lt". Anywhere else they may be a name, as in Kec. Licin.
- A street is never filled in. Alleys and complexes aren't looked up in the list.
- A full name or an alias is preferred to an abbreviation. A word is an abbreviation if it has no
  vowel after its first letter, has a dot and at most four letters, or is a customary one such as
  "Jend", "Sel" or "Jaksel". A part of a name counts only after a label.
- Without a label, "tgl", "bln", "krm", "brg", "barang", "baru" or "lama" is never an area or a
  street by itself, and stays in the directions. After a label, or inside a longer name, it's read
  as any other word is.
- A street's alias, its abbreviations, a title left out and a final "Raya" left out are spelled out
  unasked. A street that's any less than a listed name is kept as written. If the listed street fits
  the rest, a question asks whether it's that one, and Ctrl-O offers it or keeps mine as checked.
- A street that's written as just one letter is never spelled out. Unless that's a listed street's
  own name, it counts as part of a name, even where the list has it as an alias.
- The titles are Haji, KH, Jenderal, Letjen, Mayjen, Brigjen, Dr., Prof. and Ir. "K.H." is KH, and
  "Letjend" is Letjen, in a message and in the list.
- "DI", "DI." and "D.I." are the same in a listed name, in a message and in the list. They aren't a
  title, so "Jl. Panjaitan" is only part of Jl. D.I. Panjaitan.
- A typo is never corrected unasked. Ctrl-O offers the near spellings.
- While any place is unlisted or in conflict, nothing is filled in or spelled out.
- `[street checked]` in a message accepts its street as it's written. Ctrl-O offers to add it.
- "Jl. Melati 2" is house 2, unless the list has a street called Melati 2 or a "No." follows.
  Spaces don't matter in a name, except between numbers, so "Swadaya I/2" is never Swadaya XII.
- The name of a street, alley, estate, kampung or building runs from its label up to the house
  number (with or without "No."), block, plot, Km, tower, floor, unit, RT, alley or street that
  follows in the same phrase, or right after one comma, one line break or both. It may have colors,
  other everyday words and listed areas in it. With no such part, it ends at the first everyday word
  or listed area.
  - It still ends at a word that plainly starts directions ("dekat", "rumah", "pagar", "titip", a
    distance), a labeled area, a postal code, a phone number, an emoji, or the label of a recipient
    or of another name. "Taman", "masjid", "Mas" and "Bu" don't end it.
  - Listed areas directly after a listed street, or directly before RT, are still areas.
  - The part may come after those directions, but not inside a landmark, as in "sebelah no 5",
    "sebelah rumah no 5" and "seberang jl mawar no 5". So "jl kayu putih rumah no 3" is Jl. Kayu
    Putih, and "jl anyelir ragunan dpn masjid no 5" is Jl. Anyelir Ragunan.
- A house number right after a landmark's street stays in the directions with it, unless a comma, a
  line break, a semicolon or a closing bracket comes between. After a landmark's alley it's the
  address's.
- A name right after a word such as "dekat" or "stasiun" is a landmark. An area with a label is one
  only after "kantor", or if it's a neighborhood right after a word such as "dekat". An area that
  comes later, as in "blkg pagar biru tebet", is the address's.
- After a recipient's label with a colon, such as "Nama:" or "Penerima:", a listed area with no
  label doesn't end the name. "Kota" and "Kab." count as labels.
- A name's heading that's alone on its line, but for a list number or a timestamp, reads the next
  line as the name, if that has only letters and spaces, and no label. The name still ends at a word
  that plainly starts directions.
- An area inside a landmark or inside any name, even a listed street's, a block's or a person's,
  doesn't settle the address. If it's a district that doesn't fit, and the message names no other
  district or neighborhood, that raises a question. So "Ibu Tebet" with a Menteng postal code is in
  doubt, and so is a listed street that's named after another district, until an area is given.
- A mobile number has "08 and two more digits" in its first group.
- Five digits outside a mobile number are a postal code, unless they're unlisted and are attached to
  a word in the directions or follow one such as "Rp" or "COD", or a COD's amount. A listed code is
  one even there. They're never a name, even after "gang" or "Bu". They begin another kind of phone
  number only after a "+", or if they're unlisted and start with 0 or 628.
- A non-breaking space or dash between a mobile number's groups counts as a plain one. A number
  that's complete in one piece ends at the next space. Any complete one ends before a distance, a
  landline or a count such as "2 paket", and at a space if what follows would give it more than 13
  digits. A landline doesn't end before a count.
- A mobile number isn't read into the part before it, even after "No.", "Blok C" or an RW. But its
  first groups are a house number, a unit or a postal code if a phone number after them would
  otherwise be cut, as in "Unit 0812 0857 1111 2222". "021 6281234" and "(021) 6281234" are
  landlines, and "Rp 62.800" is a price, so five digits after them are a postal code.
- A Ctrl-O answer changes only the place that's asked about, with its own label, or adds to the end,
  or just before a closing sender's section. A form's "Alamat:" and a recipient's heading stay. An
  answer or a completion gets a space where it would touch a word.
- If an unlisted place starts with a listed name, or with a near spelling of the one that I choose,
  an answer replaces only the longest such run of words, and puts a comma before the rest. Any other
  unlisted place is replaced whole.
- Tab keeps the abbreviations that a name was begun with, so "jl jend sudi" becomes "jl jend
  Sudirman". It offers no place right after a label such as "No.", "RT" or "Gg.".
- A message with several streets gets a question, and Ctrl-O offers to make each line a message. A
  sender's section stays whole. A line with a sender or a COD, and nothing else but directions,
  stays with the line above, or at the top with the line below.
- So it is with two different blocks, towers or units, and the question names both. One that's
  repeated, even as "A1" and "A-1", or is in a landmark or a sender's section, raises none.
- The batch is saved within a second of a change and at any exit, with LF line endings. If another
  program has changed the file, it isn't overwritten.
- At any exit, a missing batch file is written again. If that fails, or another program has changed
  the file, the batch is printed and the exit code is 1, even if I edited nothing.
- The slips file is overwritten only if it's empty or already holds slips, which is checked at each
  save. Slips are known by their heading, and a batch that starts with that heading isn't opened.

### The sender
- A sender's section starts at "Pengirim:", "Dari:", "From:" or a form's heading with "Pengirim"
  added. It runs to the next recipient's heading, "Catatan:" or the message's end. Plain "Nama:",
  "Alamat:" and "HP:" don't end it.
- "Penerima:", "Kepada:", "Kpd:" and "To:" are read as "Nama:" is, and "Tujuan:" as "Alamat:" is. A
  form's heading with "Penerima" or "Tujuan" added is read as it is without. All are a recipient's
  headings.
- These headings need their colon, may stand anywhere in a line, and may have any case or bold
  stars.
- Senders' sections are printed as written on one Sender row, after Directions. Their headings are
  left out, even one with nothing after it. A comma stands for each line break, and for a heading or
  a COD in the middle. They're never checked against the list, and Tab completes nothing there.
- A message with a sender, and no street, alley, complex or area outside it, is first asked where
  the sender ends and who the recipient is. A postal code isn't an area.

### Cash on delivery
- "COD", an optional colon, an optional "Rp" and an amount, on one line, give a COD row between the
  address and the directions. That holds inside a sender's section too, which then goes on.
- An amount is plain digits, or digits grouped in threes by dots or by commas, perhaps ending ",-"
  or ",00". Or it's a number with at most two decimals and then "rb", "ribu", "k", "jt" or "juta".
  It's from 1.000 to 99.999.999. A phone number, a listed postal code or a distance is never one.
- The same amount twice is printed once. Other prices stay directions.
- If a COD has no amount, or "+" or another amount directly follows its amount, or two CODs differ,
  the slip isn't ready and has no COD row. Those words stay as written, in the directions or the
  sender's section, and the last question asks how much to collect, naming any amounts. In the
  directions they're a stretch like any other.
- So it is when two or three digits follow a COD's "jt" or "juta" with only spaces between, as in
  "cod 1jt 200", unless they start a distance or a phone number. The question doesn't name that
  amount.
- So it is for a fee, which is a COD right after "biaya", "ongkos", "fee", "admin" or "layanan", in
  any case and with only spaces between. No name takes in those words.
- "COD" right after "non", "bukan", "tidak" or "tanpa", or in "COD: tidak" or "COD: -", is an
  ordinary word. No name takes in the "non", or a COD.
- The screen's top line and the slips' heading show the total of the ready slips, unless it's zero.
  The program's name gives way to it where both don't fit.
- The sender and the COD each have a color. Neither is a landmark or a stretch of the directions.

### Confirming by phone
- `[confirmed]`, in any case and with its brackets, marks the message that it's in, even from a
  sender's section. The rest is read as if it were spaces, but its line isn't a blank one.
- A message with the mark has one row "Confirmed", which says "by phone", after Sender and before
  From. It has that even while a question is left.
- A confirmed slip has no questions about its address, and so is ready and counts in the total. That
  goes for unlisted places, several streets or blocks and most conflicts too. But it's still asked:
  - how much to collect, if its COD is in doubt
  - all its questions, if it has no street, alley, complex or area
  - about a listed district and a listed postal code that were both written and conflict. That
    includes a district inside a name or a landmark, if the message names no other district or
    neighborhood, and one that an unlisted district starts with.
- F3 adds the mark at the end of the message that the cursor is in, or takes off every mark that it
  has, in one step for Ctrl-Z. On a blank line it does nothing. A cursor at the message's end stays
  at its end.
- Ctrl-O and Tab keep the mark, though it may move to just after what they put in.
