# A sample: Hindi in Bharati braille.

virama ् 4
inherent_vowel 1

vowel अ 1
vowel आ 345
vowel इ 24
vowel ई 35
vowel उ 136
vowel ऊ 1256
vowel ऋ 5-1235
vowel ए 15
vowel ऐ 34
vowel ओ 135
vowel औ 246

vowel_sign ा 345
vowel_sign ि 24
vowel_sign ी 35
vowel_sign ु 136
vowel_sign ू 1256
vowel_sign ृ 5-1235
vowel_sign े 15
vowel_sign ै 34
vowel_sign ो 135
vowel_sign ौ 246

consonant क 13
consonant ख 46
consonant ग 1245
consonant घ 126
consonant ङ 346
consonant च 14
consonant छ 16
consonant ज 245
consonant झ 356
consonant ञ 25
consonant ट 23456
consonant ठ 2456
consonant ड 1246
consonant ढ 123456
consonant ण 3456
consonant त 2345
consonant थ 1456
consonant द 145
consonant ध 2346
consonant न 1345
consonant प 1234
consonant फ 235
consonant ब 12
consonant भ 45
consonant म 134
consonant य 13456
consonant र 1235
consonant ल 123
consonant व 1236
consonant श 146
consonant ष 12346
consonant स 234
consonant ह 125
consonant क्ष 12345
consonant ज्ञ 156
consonant ड़ 12456
consonant ढ़ 5-12456
consonant ज़ 1356
consonant फ़ 124

symbol ं 56
symbol ः 6
symbol ँ 3

number_sign 3456
digit 1 1
digit 2 12
digit 3 14
digit 4 145
digit 5 15
digit 6 124
digit 7 1245
digit 8 125
digit 9 24
digit 0 245
separator . 46
separator , 2

closing । 256
closing , 2
closing ? 236
joiner - 36
