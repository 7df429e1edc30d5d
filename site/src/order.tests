const amber = Order { recipe: Mix { red: 1, yellow: 3 }, minimum: 4 }

test "the minimum flow is enough, and so is more" {
  expect amber.judge(Mix { red: 256, yellow: 768 }) == :satisfied
  expect amber.judge(Mix { red: 512, yellow: 1536 }) == :satisfied
}

test "the right color just under the minimum is too little" {
  expect amber.judge(Mix { red: 255, yellow: 765 }) == :too_little
}

test "one drop out of proportion is the wrong mix" {
  expect amber.judge(Mix { red: 513, yellow: 1536 }) == :wrong_mix
  expect amber.judge(Mix { red: 512, yellow: 1536, blue: 1 }) == :wrong_mix
}

expect amber.judge(Mix { red: 1536, yellow: 512 }) == :wrong_mix
expect amber.judge(Mix {}) == :dry
