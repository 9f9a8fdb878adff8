# Reviews

## 2027-01-09, at 0bc9652
I ran the built program on a terminal, with sample/places.csv and about 400 messages written by
hand: forms, orders, CODs, marks, links and the gaps that README.md names. I tried F3, Ctrl-O, Tab,
undo and pasting, and a batch that's linked, replaced while open, cut short or given as the slips
too. 180,000 random messages, random keys, very long lines and test/large.py gave no panic and
nothing slow. Saving never lost a batch, and F3 itself did as the ticket says.

Below, " / " stands for a line break.

### Bugs, worst first
1. **A Ctrl-O answer deletes the words after a labeled area.**
   - Input: `jl melati no 3 kec tebet Siti Aminah 0812 3456 7890`, then Ctrl-O and 1.
   - Right: "Siti Aminah" stays. Every word ends up in a part or the directions (SPEC.md), and an
     answer changes only the place that's asked about (NOTES.md).
   - Seen: the choice is "Change Kec. Tebet Siti Aminah to Kec. Tebet". The slip is then READY, and
     her name is gone from it and from the saved batch, unless Ctrl-Z is pressed before quitting.
     `jl melati no 3 kel tebet barat awas anjing galak` loses its warning of a dog the same way.
2. **One more word after a district hides its conflict on a confirmed slip.**
   - Input: `jl melati no 3 10330 kec tebet indonesia [confirmed]`, or `jl melati no 3 kec tebet
     Siti Aminah 10330 [confirmed]`.
   - Right: not ready. Tebet and 10330 are both listed, spelled right and in conflict, which is
     always shown, even for a district that's read into a name (SPEC.md, rules 3 and 7).
   - Seen: READY, with "Kec. Tebet Indonesia" and 10330. With a comma after "tebet" it's CONFLICT.
     Without the mark it's IN DOUBT as an unlisted district, so no conflict is ever named.
3. **An empty line of a form makes an address with no house number ready.**
   - Input: `Nama: Dewi / Alamat: Jl. Melati / Kecamatan: Tebet / Kode Pos: -`.
   - Right: IN DOUBT, asking for the house number, as it does without the last line. A ready address
     has a house number, a block or a landmark (NOTES.md).
   - Seen: READY, with the directions "Kode Pos". So it is if the last line is `Kode Pos:`, `Kode
     Pos: / 12810`, `Patokan: -`, `Patokan: tidak ada`, `transfer bank BCA` or
     `kirim sebelum jam 5`.
4. **Two orders with no blank line between them can become one ready slip, with one COD.**
   - Input: `Bu Siti perum griya asri blok a1 ragunan cod 50rb / Bu Ani perum bukit indah blok c7
     ragunan cod 50rb`.
   - Right: a question, as for two streets. It's two parcels, and Rp 100.000.
   - Seen: one READY slip to "Bu Siti, Bu Ani" at "Perum. Griya Asri Perum. Bukit Indah Blok A1 Blok
     C7", with the COD Rp 50.000. `Bu Siti jl melati blok a1 tebet cod 50rb / Bu Ani jl melati blok
     c7 tebet cod 50rb` does the same.
5. **A COD with a space before its last digits is cut short, unasked.**
   - Input: `jl melati no 3 tebet cod 1500 000`. Or end it with `cod Rp 1.250. 000` or `cod 85 ribu
     500`.
   - Right: the whole amount (rule 13), or a question, as "cod 150 000" and "cod 1jt 200" get.
     README.md's "anything else is a direction" allows this, but the money is plainly wrong.
   - Seen: READY with Rp 1.500, Rp 1.250 and Rp 85.000, and "000" or "500" in the directions.
6. **Ordinary text becomes a part of the address on a ready slip.** In each case it should stay
   whole in the directions.
   - `jl melati tebet, 2 km lagi` ("2 km further") is READY as "Jl. Melati Km LAGI", with the
     directions "2". It should be asked for its house number.
   - `jl melati no 3 tebet, AC 2 unit Sharp` gives "Jl. Melati Unit SHARP No. 3".
   - `Bu Siti jl melati no 3 tebet rt 3 2 paket` gives "RT 003 / RW 002".
   - `Bu Siti jl melati no 3 tebet https://maps.app.goo.gl/Xy7rt5KmA9` gives "RT 005", and the
     broken link "https://maps.app.goo.gl/Xy7; KmA9".
   - `Bu Siti jl melati no 3 tebet / Nama Barang: Sepatu` (the goods) is to "Bu Siti, Barang".
7. **Coordinates lose their minus sign.**
   - Input: `Bu Siti jl melati no 3 tebet -6.2345678, 106.8123456`.
   - Right: directions keep their own spelling (NOTES.md).
   - Seen: READY, with the directions "6.2345678, 106.8123456", which is north of the equator.

### Gaps for the owner to decide
README.md or NOTES.md allows each of these, or says nothing against it. Each could hurt, and each
slip is READY unless it says otherwise.

Money, after `Bu Siti jl melati no 3 tebet`:
- `bayar di tempat 150rb` and `C.O.D 150rb` have no COD row, and aren't in the total.
- `tidak bisa COD 150rb`, `tdk cod 150rb`, `bkn cod 150rb`, `cod 150rb sudah transfer` and the
  struck-out `~cod 150rb~ lunas` all collect Rp 150.000, though it's refused or paid.
- `cod 150rb belum ongkir`, `cod 150rb jadi 170rb`, `cod 50rb x 2`, `cod 1jt, 200` and `cod 1 juta
  setengah` collect only their first amount.
- A numbered list of goods ends the message. So `jl senopati no 4 / 1. kaos 2 pcs / 2. celana 1 pcs
  / cod 150rb` is ready with no COD, which goes to another slip that's in doubt. So does a COD in a
  chat's next timestamp line.

The mark:
- An order that's pasted on the line below a confirmed one is confirmed with it. Paste `Bu Ani jl
  anyelir no 7 surabaya cod 50rb` below `Bu Siti jl melati tebet cod 50rb [confirmed]`, and there's
  one slip with two streets and one COD. A customer's own "[Confirmed]" counts as the mark too.
- `jl senopati no 4 surabaya [confirmed]` is printed with Senayan, Jakarta Selatan and 12190 filled
  in, although what was confirmed says Surabaya.
- `jl melati no 3 kec tebt 10330`, `… kec tebet 99999` and `… cikini 12810` are ready once
  they're confirmed. So is `Bu Siti 0812-3456-7890 jakarta`, whose whole address is "DKI Jakarta".

The wrong place:
- `jl senopati no 4 dpn masjid surabaya` and `jl senopati no 4 kelsukasari jaksel` go to Senayan.
- A sender with no plain heading is taken for the address. `Pengirim / Toko Berkah / jl raden saleh
  no 9 cikini / Penerima / Dewi 0812 3456 7890` goes to the shop. A shop in Cikini settles
  `jl melati no 3` after `dari Toko Berkah`, `Pengirim (Toko):` or the italic `_Pengirim_:`.
- `jl melati no 4 bukan tebet` ("not Tebet") goes to Tebet, and `jl melati 5 Rp 12810` does too.
- A conflicting 10330 isn't shown as one if it's in a sender's section, as in `jl melati no 3 tebet
  50 m dari: masjid, 10330`, or ends a mobile number, as in `jl melati 5 tebet 0812 3456 10330`.
- `jl melati samping gg 3 no 7 tebet` is house 7, which may be the neighbor's.

Phone numbers and files:
- `0812 3456 7890 2 karung` and `021 555 1234 2 paket` have the 2 in the phone number, and `rek BCA
  0123456789` puts a bank account on the To row.
- `081 2345 67890 jl melati no 3 tebet` is in doubt, and Ctrl-O and 1 make the number "081 2345
  12810".
- If the slips file is deleted, or overwritten from another batch, after the last edit, Ctrl-Q exits
  with 0 and no word. The file stays missing, or holds the other batch's slips.
