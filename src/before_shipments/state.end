
3693269930 6383 13 2 4442
