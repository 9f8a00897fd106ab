北京
北京大学
背景音乐
中国银行
杭州旅行
重庆森林
西安
林先生
東京物語
千と千尋の神隠し
今日のラーメン
君の名は。
引っ越し
