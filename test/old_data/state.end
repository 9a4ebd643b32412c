
1828773398 13340 5 3 13044
