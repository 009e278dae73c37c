test "the score runs from the worst dose to the best" {
  expect [3000, 2500, 1500, 1000].map(taken => score_for(taken, 1000, 3000)) == [0, 25, 75, 100]
}

test "a near miss isn't rounded up to a perfect score" { expect score_for(1001, 1000, 3000) == 99 }

test "if every cell is alike, any choice is perfect" { expect score_for(2000, 2000, 2000) == 100 }

test "stars come at 65, 85 and 95" {
  expect [0, 64, 65, 84, 85, 94, 95, 100].map(score => stars(score)) == [0, 0, 1, 1, 2, 2, 3, 3]
}
