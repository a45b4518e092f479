expect lightest([5, 1, 9, 2], 2) == [false, true, false, true]
expect lightest([3, 0, 3, 3], 2) == [true, true, false, false]
expect lightest([4, 4], 0) == [false, false]
expect lightest([-4, 7], 2) == [true, true]
expect lightest([], 0).is_empty()
