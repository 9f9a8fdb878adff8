province,city,district,neighborhood,postal_code,street
DKI Jakarta|Jakarta|DKI|Daerah Khusus Ibukota Jakarta,Jakarta Selatan,Tebet,Tebet Barat,12810,Melati
DKI Jakarta|Jakarta|DKI,Jakarta Selatan,Tebet,Tebet Barat,12810,Tebet Barat Dalam
DKI Jakarta|Jakarta|DKI,Jakarta Selatan,Tebet,Tebet Barat,12810,Tebet Barat Raya
DKI Jakarta|Jakarta|DKI,Jakarta Selatan,Tebet,Tebet Barat,12810,Prof. Dr. Soepomo|Supomo
DKI Jakarta|Jakarta|DKI,Jakarta Selatan,Tebet,Tebet Timur,12820,Kenanga
DKI Jakarta|Jakarta|DKI,Jakarta Selatan,Tebet,Tebet Timur,12820,Tebet Timur Dalam
DKI Jakarta|Jakarta|DKI,Jakarta Selatan,Tebet,Tebet Timur,12820,Mawar
DKI Jakarta|Jakarta|DKI,Jakarta Selatan,Tebet,Kebon Baru,12830,Asem Baris Raya
DKI Jakarta|Jakarta|DKI,Jakarta Selatan,Tebet,Kebon Baru,12830,Mawar
DKI Jakarta|Jakarta|DKI,Jakarta Selatan,Tebet,Manggarai,12850,Manggarai Utara II
DKI Jakarta|Jakarta|DKI,Jakarta Selatan,Tebet,Manggarai,12850,Dr. Saharjo
DKI Jakarta|Jakarta|DKI,Jakarta Selatan,Tebet,Menteng Dalam,12870,Rasamala Raya
DKI Jakarta|Jakarta|DKI,Jakarta Selatan,Tebet,Menteng Dalam,12870,Dr. Saharjo
DKI Jakarta|Jakarta|DKI,Jakarta Selatan,Kebayoran Baru,Senayan,12190,Jenderal Sudirman
DKI Jakarta|Jakarta|DKI,Jakarta Selatan,Kebayoran Baru,Senayan,12190,Senopati
DKI Jakarta|Jakarta|DKI,Jakarta Selatan,Kebayoran Baru,Melawai,12160,Melawai Raya
DKI Jakarta|Jakarta|DKI,Jakarta Selatan,Kebayoran Baru,Melawai,12160,Panglima Polim
DKI Jakarta|Jakarta|DKI,Jakarta Selatan,Kebayoran Baru,Gandaria Utara,12140,Haji Nawi
DKI Jakarta|Jakarta|DKI,Jakarta Selatan,Kebayoran Baru,Gandaria Utara,12140,Radio Dalam
DKI Jakarta|Jakarta|DKI,Jakarta Selatan,Kebayoran Lama,Pondok Pinang,12310,Ciputat Raya
DKI Jakarta|Jakarta|DKI,Jakarta Selatan,Kebayoran Lama,Cipulir,12230,Ciledug Raya
DKI Jakarta|Jakarta|DKI,Jakarta Selatan,Pasar Minggu,Pejaten Timur,12510,Kemuning
DKI Jakarta|Jakarta|DKI,Jakarta Selatan,Pasar Minggu,Pejaten Timur,12510,Swadaya I
DKI Jakarta|Jakarta|DKI,Jakarta Selatan,Pasar Minggu,Pejaten Timur,12510,Swadaya II
DKI Jakarta|Jakarta|DKI,Jakarta Selatan,Pasar Minggu,Ragunan,12550,
DKI Jakarta|Jakarta|DKI,Jakarta Pusat,Menteng,Menteng,10310,Imam Bonjol
DKI Jakarta|Jakarta|DKI,Jakarta Pusat,Menteng,Menteng,10310,Teuku Umar
DKI Jakarta|Jakarta|DKI,Jakarta Pusat,Menteng,Cikini,10330,Cikini Raya
DKI Jakarta|Jakarta|DKI,Jakarta Pusat,Menteng,Cikini,10330,Raden Saleh
DKI Jakarta|Jakarta|DKI,Jakarta Pusat,Menteng,Cikini,10330,Melati
DKI Jakarta|Jakarta|DKI,Jakarta Timur,Jatinegara,Kampung Melayu,13320,Jatinegara Barat
DKI Jakarta|Jakarta|DKI,Jakarta Timur,Jatinegara,Kampung Melayu,13320,Kebon Pala I
DKI Jakarta|Jakarta|DKI,Jakarta Utara,Tanjung Priok,Sunter Agung,14350,Danau Sunter Utara
DKI Jakarta|Jakarta|DKI,Jakarta Utara,Tanjung Priok,Warakas,14340,Warakas Raya
DKI Jakarta|Jakarta|DKI,Jakarta Utara,Tanjung Priok,Warakas,14340,Kenanga
Jawa Barat,Kota Bandung,Coblong,Dago,40135,Ir. H. Juanda
Jawa Barat,Kota Bandung,Coblong,Dago,40135,Cisitu Lama
Jawa Barat,Kota Bandung,Coblong,Lebak Siliwangi,40132,Ganesa
Jawa Barat,Kota Bandung,Cibeunying Kidul,Sukamaju,40121,Jenderal Ahmad Yani
Jawa Barat,Kabupaten Bandung,Majalaya,Sukamaju,40392,
Jawa Barat,Kabupaten Bandung,Majalaya,Majasetra,40392,
Jawa Barat,Kota Depok,Cilodong,Sukamaju,16415,Tole Iskandar
Jawa Barat,Kota Depok,Cilodong,Sukamaju,16415,17 Agustus
