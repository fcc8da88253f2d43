expect [4, 5, 6, 8, 9].map(runs => rating(runs, 5)) == [3, 3, 2, 2, 1]
expect [1, 2, 3].map(runs => rating(runs, 1)) == [3, 2, 1]
