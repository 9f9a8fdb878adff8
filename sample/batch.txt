Bu Siti 0812-3456-7890 jl melati gg 3 no12a rt3/5 blkg pagar biru tebet jaksel

pak budi jln mawar 7 dpn masjid al ikhlas, tlg telp dulu

Jl. H. Nawi no 21 kby baru 10330 rumah cat hijau

Nama: Dewi Lestari
Alamat: Jl. Jend A Yani No. 9, Sukamaju, Bdg
No HP: 0857 1111 2222
patokan sebelah indomaret, titip satpam aja

kp. sawah rt 02/04 ds sukamaju, rumah ketiga setelah jembatan

jl kenagna 15 tebet tmr behind the blue gate

*Pengirim:* Toko Berkah 0822-1111-2222
Jl. Raden Saleh no 9 Cikini
*Penerima:*
Andi Wijaya
0813-1122-3344
Jl. Kenanga No. 10, Tebet Timur
COD: Rp 125.000
Catatan: titip satpam
