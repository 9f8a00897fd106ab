# A few readings, for the titles in titles.txt. A real table comes from a dictionary.

# Chinese characters. Those with several readings say how common each one is.
北 běi
京 jīng
背 bèi 80%
背 bēi 20%
景 jǐng
大 dà
学 xué
中 zhōng
国 guó
银 yín
行 xíng 80%
行 háng 20%
旅 lǚ
杭 háng
州 zhōu
重 zhòng 70%
重 chóng 30%
庆 qìng
森 sēn
林 lín
音 yīn
乐 lè 60%
乐 yuè 40%
西 xī
安 ān
先 xiān
生 shēng

# Words that settle which reading is meant.
银行 yín háng
重庆 chóng qìng
音乐 yīn yuè

# Japanese. Romaji is on, so readings can be in kana, and a title's own kana need no entries.
東 とう 60%
東 ひがし 40%
京 きょう
東京 とう きょう
物語 もの がたり
千 せん 80%
千尋 ち ひろ
神隠 かみ かく
今日 きょう
君 きみ
名 な
引 ひ
越 こ
