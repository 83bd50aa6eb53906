# Lone Pine Ranch, by phone
seen: blindness, staggering
absent: weeping eyes, twitching
known: hot weather, well water only
