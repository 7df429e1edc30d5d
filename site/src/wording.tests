expect buckets(0) == "0" and buckets(2048) == "8"
expect buckets(128) == "½" and buckets(448) == "1¾" and buckets(672) == "2⅝"
expect buckets(1) == "1/256" and buckets(304) == "19/16"

const amber = Order { recipe: Mix { red: 1, yellow: 3 }, minimum: 8 }

expect wants(amber) == "Wants 1 red : 3 yellow, at least 8 buckets"
expect wants(Order { recipe: Mix { blue: 1 }, minimum: 1 }) == "Wants pure blue, at least 1 bucket"
expect gets(Mix { red: 384, blue: 1024 }) == "Gets 1½ red + 4 blue"

test "a verdict names what's most wrong" {
  expect verdict(amber, Mix { red: 2048, yellow: 256, blue: 1 }) == "Spoiled by blue"
  expect verdict(amber, Mix { yellow: 2048 }) == "Needs red"
  expect verdict(amber, Mix { red: 1024, yellow: 2048 }) == "Too much red"
  expect verdict(amber, Mix { red: 512, yellow: 2048 }) == "Too much yellow"
  expect verdict(amber, Mix { red: 128, yellow: 384 }) == "Right color, 6 short"
}

expect praise(9, 12) == "★ 9 lengths, 3 under par!"
