# Notes

## Rules that must always hold
Rule 3 and rules 6 to 9 are about what's outside a sender's section. The terms that the rules use
are set out below or in README.md, which also lists the wrong answers that are known.

1. Every word that the customer wrote ends up in a part or the directions. The sender, with its
   headings, and the COD count as parts.
2. A place is filled in for me only when exactly one entry fits the rest of the address.
3. My customer's district and postal code are always shown if they conflict, and neither is
   corrected for me.
   - A phone call never settles a listed district against a listed postal code, so that's shown on
     a confirmed slip too. A district or a code that the list lacks is no such conflict, apart from
     a district that starts with a listed one.
   - The district is never hidden by being read into a name, when it's the only district or
     neighborhood in the message.
   - The postal code is never hidden by being written just before or after a complete mobile number.
4. An address is either ready, or has a specific question that I can ask.
5. My batch changes only when I change it, and what I typed isn't lost. When I quit, it's in its
   file or printed for me.
6. A name that's followed by a house number or a like part appears whole on the slip, in its own
   address part. It's the same whether a comma or a line break comes between them.
7. A ready slip never shows a street with words that I didn't write, beyond the spelling out that's
   allowed.
8. A mobile number that fits README.md's rule is whole on the To row, and no Ctrl-O answer changes
   its digits. One that's the sender in a chat's timestamp line is whole on the From row.
9. A landmark's house number or neighborhood never becomes my customer's, and its words stay in the
   directions.
10. Nothing in a sender's section gets onto the To or Address rows, settles a place or raises a
    conflict.
11. F3 changes no other message, and no word of its own but the mark. The mark stays until I take it
    off, and the address is printed as it is without it.
12. An amount that's headed as a COD fee is never on a COD row or in the total.
13. A COD row shows exactly the amount that was written, and the total is exactly the sum of the
    ready slips' COD rows.
14. A Ctrl-O answer settles its question. It changes neither the sender nor the COD, and takes no
    word out of my batch beyond the place that it replaces. One that makes several messages leaves
    each sender and COD whole in one of them.

## Other rules
These are the rules that neither SPEC.md nor README.md gives.

### Messages and slips
- A list number or a WhatsApp timestamp starts a message only at the start of a line. A tab or an
  invisible character counts as a space there, and on a blank line. A timestamp has a date and a
  time, and no letters but AM or PM.
- The screen and the questions are in English. Addresses keep their Indonesian labels.
- Labels are tidied ("jln" becomes "Jl.", and "No HP:" becomes the To row, as does "No." before a
  phone number). Directions keep their own spelling. An address part that's written twice is printed
  once, but a direction is printed as often as it's written.
- A slip's rows are To, Address, COD, Directions, Sender, Confirmed and From, in that order.
- The sender and the COD each have a color.

### Places
- "One entry" is one place in the hierarchy. Ten listed streets in one neighborhood still mean one
  district, so that is filled in. Two neighborhoods that share a name are two places, so neither is.
- The list is trusted to be complete, so a street that's listed once settles the address, but for
  the next rule. An unlisted district with no "Kec." goes to the directions and raises no conflict.
- When a street is the only listed place and some stretch of the directions isn't a landmark, an
  address that would be ready is asked whether it's in that neighborhood, district and city. The
  starred places stay, and Ctrl-O offers the neighborhood.
- An area that has a label and isn't listed raises a question, even if it starts with a color or the
  like, as "Kec. Ujung Berung" does, or is on the line below a form's heading such as "Kota:".
- While any place is unlisted or in conflict, nothing is filled in or spelled out.
- A street is never filled in. Alleys and complexes aren't looked up in the list.
- "Kodya" and "Kotamadya" mean Kota. A Kota is never taken for a Kabupaten, or the other way round.
  In "Kota: Kab. Bandung" the second title counts, and "Kota/Kab:" alone allows either.
- A full name or an alias is preferred to an abbreviation. A word is an abbreviation if it has no
  vowel after its first letter, has a dot and at most four letters, or is a customary one such as
  "Jend", "Sel" or "Jaksel". A part of a name counts only after a label.
- Part of a listed street's name is asked about as that street if that fits the rest. Ctrl-O offers
  it, or keeps mine as checked. One letter counts as part of a name even where the list has it as an
  alias, unless it's a listed street's own name.
- The titles are Haji, KH, Jenderal, Letjen, Mayjen, Brigjen, Dr., Prof. and Ir. "K.H." is KH, and
  "Letjend" is Letjen, in a message and in the list.
- "DI", "DI." and "D.I." are the same in the list, as they are in a message. They aren't a title, so
  "Jl. Panjaitan" is only part of Jl. D.I. Panjaitan.
- Spaces don't matter in a name, except between numbers, so "Swadaya I/2" is never Swadaya XII.
- A typo is never corrected unasked. Ctrl-O offers the near spellings.
- `[street checked]` in a message accepts its street as it's written. Ctrl-O offers to add it.

### A district against a postal code
- An unlisted district that starts with a listed one is set against the postal code whatever else
  the message names. It's excused only if it starts with a longer listed name that fits the code, as
  "kec menteng dalam 12870" does. Ctrl-O offers to change either side.
- An area inside a landmark or inside any name, even a listed street's, a block's or a person's,
  doesn't settle the address. If it's a district that doesn't fit the rest, and the message names no
  other district or neighborhood, that raises a question. So "Ibu Tebet" with a Menteng postal code
  is in doubt, and so is a listed street that's named after another district, until an area is
  given. On a confirmed slip, it's set against the postal code alone.

### Where a name ends
- The name of a street, alley, estate, kampung or building runs from its label up to one of the
  parts that README.md lists, or a Km. A house number counts with or without "No.". The name may
  have colors, other everyday words and listed areas in it. With no such part, it ends at the first
  everyday word or listed area.
  - It still ends at a word that plainly starts directions ("dekat", "rumah", "pagar", "titip", a
    distance), a labeled area, a postal code, a phone number, an emoji, or the label of a recipient
    or of another name. "Taman", "masjid", "Mas" and "Bu" don't end it.
  - The part may come after those directions, but not inside a landmark, as in "sebelah no 5",
    "sebelah rumah no 5" and "seberang jl mawar no 5". So "jl kayu putih rumah no 3" is Jl. Kayu
    Putih, and "jl anyelir ragunan dpn masjid no 5" is Jl. Anyelir Ragunan.
- "Jl. Melati 2" is house 2, unless the list has a street called Melati 2 or a "No." follows.
- After any recipient's label with a colon, a name runs on through listed areas as it does after
  "Nama:". "Kota" and "Kab." count as labels there, and so end it.
- A name's heading counts as alone on its line even after a list number or a timestamp.

### Landmarks and directions
- A landmark runs from a word such as "dekat" or "masjid" to the next comma, bracket or line break.
  Everyday words and a distance may lead up to it, as in "rumah pagar biru".
- A comma ends a stretch of the directions, and so does the start of a landmark after unknown words.
  So "dpn masjid, titip satpam" and "surabaya dpn masjid" each have a stretch that isn't a landmark.
- Neither a sender nor a COD is a landmark or a stretch of the directions. But the words of a COD
  that's in doubt are a stretch like any other.
- A name right after a word such as "dekat" or "stasiun" is a landmark, and so is any labeled area
  after "kantor". An area that comes later, as in "blkg pagar biru tebet", is the address's.
- A line break, a semicolon or a closing bracket parts a house number from a landmark's street, as a
  comma does.
- The words in README.md that describe a road or a floor do so after any spelling of the label, such
  as "jln", "gg", "lorong" or "lt". Anywhere else they may be a name, as in Kec. Licin.
- A distance after a space goes to the directions, and not into the part before it. It's a number
  with "meter", with "m" or "km" and then "dari", "dr", "sebelum", "setelah" or "sesudah", or one
  digit with "rumah dari".

### Numbers
- "RW/RT 05/03" has the RW first. "Km 12,5" keeps its decimals. Two letters with no digit aren't a
  house number ("no sy"), unless they're a Roman numeral.
- Five digits outside a mobile number are a postal code, unless they're unlisted and are attached to
  a word in the directions or follow one such as "Rp" or "COD", or a COD's amount. They're never a
  name, even after "gang" or "Bu". They begin another kind of phone number only after a "+", or if
  they're unlisted and start with 0 or 628.
- A non-breaking space or dash between a mobile number's groups counts as a plain one. A number
  that's complete in one piece ends at the next space. Any complete one ends before a distance or a
  landline, and at a space if what follows would give it more than 13 digits.
- A mobile number isn't read into the part before it, even after "No.", "Blok C" or an RW. But its
  first groups are a house number, a unit or a postal code if a phone number after them would
  otherwise be cut, as in "Unit 0812 0857 1111 2222". "021 6281234" and "(021) 6281234" are
  landlines, and "Rp 62.800" is a price, so five digits after them are a postal code.

### The sender
- A form's heading with "Pengirim" added starts a sender's section too. Plain "Nama:", "Alamat:" and
  "HP:" don't end one.
- "Penerima:", "Kepada:", "Kpd:" and "To:" are read as "Nama:" is, and "Tujuan:" as "Alamat:" is. A
  form's heading with "Penerima" or "Tujuan" added is read as it is without. All are a recipient's
  headings.
- These headings need their colon, may stand anywhere in a line, and may have any case or bold
  stars.
- All the senders' sections are printed as written on one row. Their headings are left out, even one
  with nothing after it. A comma stands for each line break, and for a heading or a COD in the
  middle. Tab completes nothing in them.
- A message with a sender, and no street, alley, complex or area outside it, is first asked where
  the sender ends and who the recipient is. A postal code isn't an area.

### Cash on delivery
- "COD", an optional colon, an optional "Rp" and an amount, on one line, give a COD row. That holds
  inside a sender's section too, which then goes on.
- An amount is plain digits, or digits grouped in threes by dots or by commas, perhaps ending ",-"
  or ",00". Or it's a number with at most two decimals and then "rb", "ribu", "k", "jt" or "juta".
  It's from 1.000 to 99.999.999. A phone number or a distance is never one.
- The same amount twice is printed once. Other prices stay directions.
- A COD is in doubt if it has no amount, has a "+" or a second amount directly after it, differs
  from another or is a fee. The slip then has no COD row, and those words stay as written, in the
  directions or the sender's section. The last question asks how much to collect, and names any
  amounts but one such as "1jt 200".
- "COD" right after "non", "bukan", "tidak" or "tanpa", or in "COD: tidak" or "COD: -", is denied,
  and is an ordinary word.
- No name takes in a COD, the word that denies it, or the words that head a fee. Capitals make no
  difference to any of them.
- The total isn't shown if it's zero. On the screen, the program's name gives way to it where both
  don't fit.

### Several orders in one message
- The question about two blocks, towers or units names both. One that's repeated, even as "A1" and
  "A-1", or is in a sender's section, raises none.
- When Ctrl-O makes each line a message, a sender's section stays whole. A line with a sender or a
  COD stays with its neighbor if it has nothing else but directions, and at the top that's the line
  below.

### Ctrl-O and Tab
- An answer replaces a place with its own label, but a form's "Alamat:" and a recipient's heading
  stay. An answer or a completion gets a space where it would touch a word.
- Where an answer replaces only the start of an unlisted place, that's the longest run of words that
  README.md's rule allows, and a comma goes before the rest.
- Tab keeps the abbreviations that a name was begun with, so "jl jend sudi" becomes "jl jend
  Sudirman". It offers no place right after a label such as "No.", "RT" or "Gg.".
- Both keep the mark `[confirmed]`, though it may move to just after what they put in.

### Confirming by phone
- A line that has only the mark isn't a blank one.
- A message with the mark has one Confirmed row, even while a question is left.
- A message with no street, alley, complex or area keeps all its questions, mark or no mark.
- F3 takes off every mark that the message has. It's one step for Ctrl-Z, and does nothing on a
  blank line. A cursor at the message's end stays at its end.

### Saving
- The batch is saved within a second of a change, with LF line endings. It's saved at any exit too,
  even if its file has gone missing. If another program has changed the file, it isn't overwritten.
- If the batch can't be saved at an exit, or another program has changed the file, the batch is
  printed and the exit code is 1, even if I edited nothing.
- The slips file is overwritten only if it's empty or already holds slips, which is checked at each
  save. Slips are known by their heading, and a batch that starts with that heading isn't opened.
