# Reviews

## 2027-01-09, at 0bc9652
I ran the built program on a terminal, with sample/places.csv and about 400 messages written by
hand: forms, orders, CODs, marks, links and the gaps that README.md names. I tried F3, Ctrl-O, Tab,
undo and pasting, and a batch that's linked, replaced while open, cut short or given as the slips
too. 180,000 random messages, random keys, very long lines and test/large.py gave no panic and
nothing slow. Saving never lost a batch, and F3 itself did as the ticket says.

Below, " / " stands for a line break.

### Bugs, worst first
1. **A Ctrl-O answer deletes the words after a labeled area.**
   - Input: `jl melati no 3 kec tebet Siti Aminah 0812 3456 7890`, then Ctrl-O and 1.
   - Right: "Siti Aminah" stays. Every word ends up in a part or the directions (SPEC.md), and an
     answer changes only the place that's asked about (NOTES.md).
   - Seen: the choice is "Change Kec. Tebet Siti Aminah to Kec. Tebet". The slip is then READY, and
     her name is gone from it and from the saved batch, unless Ctrl-Z is pressed before quitting.
     `jl melati no 3 kel tebet barat awas anjing galak` loses its warning of a dog the same way.
2. **One more word after a district hides its conflict on a confirmed slip.**
   - Input: `jl melati no 3 10330 kec tebet indonesia [confirmed]`, or `jl melati no 3 kec tebet
     Siti Aminah 10330 [confirmed]`.
   - Right: not ready. Tebet and 10330 are both listed, spelled right and in conflict, which is
     always shown, even for a district that's read into a name (SPEC.md, rules 3 and 7).
   - Seen: READY, with "Kec. Tebet Indonesia" and 10330. With a comma after "tebet" it's CONFLICT.
     Without the mark it's IN DOUBT as an unlisted district, so no conflict is ever named.
3. **An empty line of a form makes an address with no house number ready.**
   - Input: `Nama: Dewi / Alamat: Jl. Melati / Kecamatan: Tebet / Kode Pos: -`.
   - Right: IN DOUBT, asking for the house number, as it does without the last line. A ready address
     has a house number, a block or a landmark (NOTES.md).
   - Seen: READY, with the directions "Kode Pos". So it is if the last line is `Kode Pos:`, `Kode
     Pos: / 12810`, `Patokan: -`, `Patokan: tidak ada`, `transfer bank BCA` or
     `kirim sebelum jam 5`.
4. **Two orders with no blank line between them can become one ready slip, with one COD.**
   - Input: `Bu Siti perum griya asri blok a1 ragunan cod 50rb / Bu Ani perum bukit indah blok c7
     ragunan cod 50rb`.
   - Right: a question, as for two streets. It's two parcels, and Rp 100.000.
   - Seen: one READY slip to "Bu Siti, Bu Ani" at "Perum. Griya Asri Perum. Bukit Indah Blok A1 Blok
     C7", with the COD Rp 50.000. `Bu Siti jl melati blok a1 tebet cod 50rb / Bu Ani jl melati blok
     c7 tebet cod 50rb` does the same.
5. **A COD with a space before its last digits is cut short, unasked.**
   - Input: `jl melati no 3 tebet cod 1500 000`. Or end it with `cod Rp 1.250. 000` or `cod 85 ribu
     500`.
   - Right: the whole amount (rule 13), or a question, as "cod 150 000" and "cod 1jt 200" get.
     README.md's "anything else is a direction" allows this, but the money is plainly wrong.
   - Seen: READY with Rp 1.500, Rp 1.250 and Rp 85.000, and "000" or "500" in the directions.
6. **Ordinary text becomes a part of the address on a ready slip.** In each case it should stay
   whole in the directions.
   - `jl melati tebet, 2 km lagi` ("2 km further") is READY as "Jl. Melati Km LAGI", with the
     directions "2". It should be asked for its house number.
   - `jl melati no 3 tebet, AC 2 unit Sharp` gives "Jl. Melati Unit SHARP No. 3".
   - `Bu Siti jl melati no 3 tebet rt 3 2 paket` gives "RT 003 / RW 002".
   - `Bu Siti jl melati no 3 tebet https://maps.app.goo.gl/Xy7rt5KmA9` gives "RT 005", and the
     broken link "https://maps.app.goo.gl/Xy7; KmA9".
   - `Bu Siti jl melati no 3 tebet / Nama Barang: Sepatu` (the goods) is to "Bu Siti, Barang".
7. **Coordinates lose their minus sign.**
   - Input: `Bu Siti jl melati no 3 tebet -6.2345678, 106.8123456`.
   - Right: directions keep their own spelling (NOTES.md).
   - Seen: READY, with the directions "6.2345678, 106.8123456", which is north of the equator.

### Gaps for the owner to decide
README.md or NOTES.md allows each of these, or says nothing against it. Each could hurt, and each
slip is READY unless it says otherwise.

Money, after `Bu Siti jl melati no 3 tebet`:
- `bayar di tempat 150rb` and `C.O.D 150rb` have no COD row, and aren't in the total.
- `tidak bisa COD 150rb`, `tdk cod 150rb`, `bkn cod 150rb`, `cod 150rb sudah transfer` and the
  struck-out `~cod 150rb~ lunas` all collect Rp 150.000, though it's refused or paid.
- `cod 150rb belum ongkir`, `cod 150rb jadi 170rb`, `cod 50rb x 2`, `cod 1jt, 200` and `cod 1 juta
  setengah` collect only their first amount.
- A numbered list of goods ends the message. So `jl senopati no 4 / 1. kaos 2 pcs / 2. celana 1 pcs
  / cod 150rb` is ready with no COD, which goes to another slip that's in doubt. So does a COD in a
  chat's next timestamp line.

The mark:
- An order that's pasted on the line below a confirmed one is confirmed with it. Paste `Bu Ani jl
  anyelir no 7 surabaya cod 50rb` below `Bu Siti jl melati tebet cod 50rb [confirmed]`, and there's
  one slip with two streets and one COD. A customer's own "[Confirmed]" counts as the mark too.
- `jl senopati no 4 surabaya [confirmed]` is printed with Senayan, Jakarta Selatan and 12190 filled
  in, although what was confirmed says Surabaya.
- `jl melati no 3 kec tebt 10330`, `… kec tebet 99999` and `… cikini 12810` are ready once
  they're confirmed. So is `Bu Siti 0812-3456-7890 jakarta`, whose whole address is "DKI Jakarta".

The wrong place:
- `jl senopati no 4 dpn masjid surabaya` and `jl senopati no 4 kelsukasari jaksel` go to Senayan.
- A sender with no plain heading is taken for the address. `Pengirim / Toko Berkah / jl raden saleh
  no 9 cikini / Penerima / Dewi 0812 3456 7890` goes to the shop. A shop in Cikini settles
  `jl melati no 3` after `dari Toko Berkah`, `Pengirim (Toko):` or the italic `_Pengirim_:`.
- `jl melati no 4 bukan tebet` ("not Tebet") goes to Tebet, and `jl melati 5 Rp 12810` does too.
- A conflicting 10330 isn't shown as one if it's in a sender's section, as in `jl melati no 3 tebet
  50 m dari: masjid, 10330`, or ends a mobile number, as in `jl melati 5 tebet 0812 3456 10330`.
- `jl melati samping gg 3 no 7 tebet` is house 7, which may be the neighbor's.

Phone numbers and files:
- `0812 3456 7890 2 karung` and `021 555 1234 2 paket` have the 2 in the phone number, and `rek BCA
  0123456789` puts a bank account on the To row.
- `081 2345 67890 jl melati no 3 tebet` is in doubt, and Ctrl-O and 1 make the number "081 2345
  12810".
- If the slips file is deleted, or overwritten from another batch, after the last edit, Ctrl-Q exits
  with 0 and no word. The file stays missing, or holds the other batch's slips.

## 2027-01-09, a second look, at 622f3c3
The program is the same as in the review above, so its bugs stand, and aren't repeated. I ran the
built program on a terminal, with about 400 more messages. I tried lists with real names that are
also common words or are shared, house numbers beside other numbers and letters, what each kind of
Ctrl-O answer leaves behind, and Tab.

These gave no bug: a list with a BOM, semicolons, tabs, repeated rows or a broken row; a slow paste,
and one of 60,000 messages; undo and redo through several answers; small screens; and Ctrl-C, a
signal or a closed terminal, also with a menu or the slips open. I saw no panic or lost batch.

The list is sample/places.csv, with any rows that are shown added to it. " / " is a line break.

### Bugs, worst first
1. **A later "no" replaces the house number, and Ctrl-O then deletes the real one.**
   - Input: `jl senopati 12 senayan / sepatu no 42` (shoes, size 42), then Ctrl-O and 1.
   - Right: house 12, as without the second line, or a question between 12 and 42. NOTES.md puts the
     12 in the street's name if a "No." follows, but this one is past the area and on another line.
   - Seen: "Jl. Senopati 12 isn't in the place list". The answer makes it READY as "Jl. Senopati No.
     42", and the 12 is gone from the slip and the saved batch.
   - Where streets aren't listed it takes no key. `jl anyelir 12 ragunan, kos putri kamar no 4`
     (room 4) is READY as "Jl. Anyelir 12 No. 4".
2. **A common word picks the place, and the slip is ready for the wrong city.** Both words should
   stay in the directions, and fill in nothing (SPEC.md, rule 2).
   - Add `Jawa Tengah,Kabupaten Tegal,Slawi,Sukamaju,52417,`. Then `kp sawah no 3 ds sukamaju, kirim
     tgl 10` ("send on the 10th") is READY for "Kabupaten Tegal", with no star on it, and has the
     directions "kirim; 10". With "tanggal" in full it rightly asks which of four Sukamajus is
     meant. `jl senopati no 4 senayan, kirim tgl 10` is a CONFLICT.
   - Add `DKI Jakarta,Jakarta Timur,Pasar Rebo,Baru,13780,`. Then `jl senopati no 4, rumah baru`
     ("new house") is READY for Kel. Baru, Jakarta Timur, though Jl. Senopati is listed in Senayan.
3. **Ctrl-O's split turns a COD that's in doubt into a ready one for too little.**
   - Input: `jl melati no 3 tebet / jl senopati no 4 cod 150rb / + ongkir 10rb`, then Ctrl-O and 1.
   - Right: it still asks how much to collect, as it did before the answer. A "+" counts even from
     the next line (README.md), and a split leaves each COD unchanged and whole (rule 14).
   - Seen: READY with Rp 150.000. "+ ongkir 10rb" is a third message, which is in doubt.
4. **A COD fee is taken for the amount to collect.**
   - Input: `Bu Siti jl melati no 3 tebet / Harga: 150.000 / Biaya COD: 3.000 / Total bayar:
     153.000` (price, COD fee and total to pay).
   - Right: Rp 153.000, or a question. NOTES.md's wording allows this, but the money is wrong.
   - Seen: READY with the COD Rp 3.000.
5. **"Kel/Kec" loses the neighborhood, and another one is filled in.**
   - Input: `jl melati no 4 kel/kec menteng`, which says that both are called Menteng.
   - Right: not ready. `jl melati no 4 kel menteng kec menteng` is a CONFLICT.
   - Seen: READY with "Kel. Cikini*" and 10330, and the directions "kel".
6. **A house number loses its letter, or gains one, on a ready slip.**
   - `jl melati no 12 A Siti Aminah, tebet` is house 12 A, as it is with a comma after the A. It's
     printed as "No. 12", with the directions "A Siti Aminah".
   - `jl melati no 12 d/a Pak Budi, tebet` ("care of") is house 12, but is printed as "No. 12 D/A".
     With `u/ Siti` ("for") it's "No. 12 U", and with `y kak` it's "No. 12 Y".
7. **A question and its choices name two places in the same words.**
   - Input: add `Jawa Barat,Kabupaten Sumedang,Sukasari,Sukasari,45366,` and `Jawa Barat,Kabupaten
     Purwakarta,Sukasari,Sukasari,41116,`. Then `kp sawah no 3 desa sukasari`, and Ctrl-O.
   - Right: Sumedang or Purwakarta, so that there's a specific question to ask (rule 4).
   - Seen: "Which neighborhood is it: Kel. Sukasari (Kec. Sukasari) or Kel. Sukasari (Kec.
     Sukasari)?" The two choices read the same too, and picking one blind makes the slip READY.
8. **A Ctrl-O answer drops the neighborhood that was chosen.**
   - Input: `jl mawr no 7 tebet`, which asks for the spelling and the neighborhood. Press Ctrl-O and
     2, "Change Jl. Mawr to Jl. Mawar (Kel. Kebon Baru)".
   - Right: READY in Kebon Baru, since an answer settles its question (rule 14).
   - Seen: the same text as from choice 1, which is Tebet Timur. It asks for the neighborhood again.
9. **"Desa" is printed twice.** Add `Jawa Barat,Kabupaten Bogor,Ciomas,Desa Pagelaran,16610,`, as
   README.md allows. Then `jl anyelir no 3 desa pagelaran` gives "Desa Desa Pagelaran".

### Gaps for the owner to decide
README.md or NOTES.md allows each of these, or says nothing against it. Each slip is READY.

Money, after `Bu Siti jl melati no 3 tebet`:
- `cod 1500 rbu` collects Rp 1.500, though "cod 1500rbu" is asked about. `cod 50rb/pcs 3 pcs` and
  `cod 150rb ➕ ongkir 10rb` collect only their first amount.
- `codnya 150rb` and `Transfer: tidak COD: 150rb` have no COD row.
- A line such as `0812. 3456. 7890` is taken for a list number, so a COD below it leaves the slip.

Ctrl-O and Tab:
- Splitting orders of several lines leaves ready slips that lack a part. `jl melati no 3 tebet / Bu
  Siti cod 50rb / jl senopati no 4 / Bu Ani cod 70rb` gives two with no name and no COD. `jl melati
  no 3 tebet / jl senopati no 4 / kec tebet 10330` sends the second to Senayan. The lines that were
  cut off become slips that aren't ready.
- The first review's bug 1 has a twin after a street. The answer to `jl senopati Siti Aminah 0812
  3456 7890 dpn masjid` deletes her name.
- The answer to `jl melati no 3 tebet, tagihan 85000` (the bill) changes the amount to 12810.
- Tab after `jl melati no 3 tebet rt 3/1` makes the RW into the postal code 12810.

The wrong place:
- Part of an area's name is spelled out unasked and unstarred, though part of a street's isn't. So
  `gg sawo no 3 kel pinang` goes to Pondok Pinang, even if an unlisted Kel. Pinang was meant.
- `jl sd no 3`, a street named for a school, goes to Jl. Jenderal Sudirman.
- A name or the goods can be a street. `Mawar 0812 3456 7890 perum asri blok c ragunan` is on Jl.
  Mawar, with no name on the To row. `Bu Siti kp sawah blok c menteng, teh melati 2 dus` (jasmine
  tea) is at Jl. Melati No. 2, Cikini.
- Any "no" is the house if there's no other, as in `jl melati tebet, sepatu no 42`, `jl melati
  tebet, sebelahnya no 5` and `No: 1 / Nama: Dewi / Alamat: jl melati tebet`.
- With Palembang's Seberang Ulu I and II listed, `kec seberang ulu` is a landmark, so it raises no
  question beside another district's postal code.
- In `09/01/27 08.15 - Bu Siti cod 150rb alamat: jl melati no 3 tebet`, all that's before the colon
  is taken for a chat's sender, so there's no To row and no COD.
- If the list's street column has another heading, such as "jalan", it's left out with no warning.
  Every street is then believed, so `jl senopati no 4 cikini` is no longer a conflict.
