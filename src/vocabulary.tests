test "no common word is of two kinds" {
  for key in ["tgl", "bln", "krm", "brg", "barang", "baru", "lama", "rumah", "dekat", "jl"] {
    kinds = [is_everyday(key), is_shipping_word(key), is_name_suffix(key)]
    expect (key, kinds.count(is_one => is_one)) == (key, 1) and needs_label_to_be_place(key)
  }
}
