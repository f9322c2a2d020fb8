import json
import ./helpers { village }

test "a path has the devices above a section, and none beside it" {
  expect village().path(0) == [0]
  expect village().path(3) == [0, 1, 3]
  expect village().path(5) == [0, 4, 5]
  expect village().parent(5) == 4 and village().parent(4) == 0 and village().parent(0) is none
}

test "a device cuts off its own section and all below it" {
  expect village().customers_behind(0) == 111_111
  expect village().customers_behind(1) == 1110
  expect village().customers_behind(2) == 100
  expect village().customers_behind(4) == 110_000
}

test "a saved network has to be an outline, with no id twice" {
  saved = json.encode(village())
  expect json.try_decode<Network>(saved) == village()
  expect json.try_decode<Network>(saved.replace("[0,1,2,2,1,2]", "[0,1,3,2,1,2]")) is none
  expect json.try_decode<Network>(saved.replace("[0,1,2,2,1,2]", "[1,1,2,2,1,2]")) is none
  expect json.try_decode<Network>(saved.replace("[0,1,2,2,1,2]", "[0,1]")) is none
  expect json.try_decode<Network>(saved.replace(`"id":5`, `"id":4`)) is none
}
