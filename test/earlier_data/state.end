
2697773180 6525 15 2 4333
