# A sample: part of contracted Unified English Braille.

capital_sign 6
letter_sign 56
letter a 1
letter b 12
letter c 14
letter d 145
letter e 15
letter f 124
letter g 1245
letter h 125
letter i 24
letter j 245
letter k 13
letter l 123
letter m 134
letter n 1345
letter o 135
letter p 1234
letter q 12345
letter r 1235
letter s 234
letter t 2345
letter u 136
letter v 1236
letter w 2456
letter x 1346
letter y 13456
letter z 1356

number_sign 3456
digit 1 1
digit 2 12
digit 3 14
digit 4 145
digit 5 15
digit 6 124
digit 7 1245
digit 8 125
digit 9 24
digit 0 245
separator . 256
separator , 2

# Punctuation
opening " 236
opening ( 5-126
closing " 356
closing ) 5-345
closing . 256
closing , 2
closing ; 23
closing : 25
closing ! 235
closing ? 236
joiner - 36
symbol ' 3
symbol . 256
symbol : 25
symbol ( 5-126
symbol ) 5-345
symbol + 5-235
symbol = 5-2356
symbol × 5-236
symbol ÷ 5-34
symbol / 456-34
symbol % 46-356
symbol _ 46-36

# Contractions
word but 12
word can 14
word do 145
word every 15
word from 124
word go 1245
word have 125
word just 245
word knowledge 13
word like 123
word more 134
word not 1345
word people 1234
word quite 12345
word rather 1235
word so 234
word that 2345
word us 136
word very 1236
word will 2456
word it 1346
word you 13456
word as 1356
word child 16
word shall 146
word this 1456
word which 156
word out 1256
word still 34
word be 23
word enough 26
word were 2356
word his 236
word was 356
word about 1-12
word braille 12-1235-123
word friend 124-1235
word good 1245-145
word little 123-123
word said 234-145
word today 2345-145
contraction and 12346
contraction for 123456
contraction of 12356
contraction the 2346
contraction with 23456
contraction ch 16
contraction gh 126
contraction sh 146
contraction th 1456
contraction wh 156
contraction ed 1246
contraction er 12456
contraction ou 1256
contraction ow 246
contraction st 34
contraction ar 345
contraction en 26
contraction in 35
contraction day 5-145
contraction mother 5-134
contraction father 5-124
contraction name 5-1345
contraction time 5-2345
contraction work 5-2456
prefix con 25
prefix dis 256
middle ea 2
middle bb 23
middle cc 25
middle ff 235
middle gg 2356
suffix ing 346
suffix ound 46-145
suffix less 46-234
suffix ence 56-15
suffix ful 56-123
suffix tion 56-1345
suffix ness 56-234
suffix ment 56-2345

# The longest entry wins, so this has "hear" written with "ar" and not with "ea".
contraction ear 15-345

# A short form applies only as a whole word, so each word with an apostrophe needs its own entry.
word it's 1346-3-234
word it'd 1346-3-145
word it'll 1346-3-123-123
word that's 2345-3-234
word that'll 2345-3-123-123
word can't 14-3-2345
word you'd 13456-3-145
word you'll 13456-3-123-123
word you're 13456-3-1235-15
word you've 13456-3-1236-15
word child's 16-3-234
word people's 1234-3-234
word friend's 124-1235-3-234
word today's 2345-145-3-234
