import ./fixtures { ground, home_of, two_floors, upstairs }

test "floors stay in the order that they were added" {
  var home = two_floors()
  blank = FloorMap.new(Area.new(-70, 5, 130, 3))
  home.add("étage 2", blank)
  expect home.names() == ["upstairs", "ground", "étage 2"]
  home.remove("upstairs")
  expect home.names() == ["ground", "étage 2"]
  expect home.get("étage 2") == blank and home.get("ground") == FloorMap.parse(ground)
  expect home.get("upstairs") is none
}

test "a floor that's replaced keeps its place" {
  var home = two_floors()
  home.replace("upstairs", FloorMap.parse("#.#"))
  expect home == home_of([("upstairs", "#.#"), ("ground", ground)])
}

test "a name that's empty, in use or absent changes nothing" {
  var home = two_floors()
  map = FloorMap.parse("#")
  expect home.add("", map) fails BadName.empty
  expect home.add("ground", map) fails BadName.in_use("ground")
  expect home.replace("Ground", map) fails BadName.absent("Ground")
  expect home.remove("") fails BadName.absent("")
  expect home == two_floors()
}

test "homes with their floors in another order aren't equal" {
  expect two_floors() != home_of([("ground", ground), ("upstairs", upstairs)])
}

test "a bad name is explained" {
  expect "{BadName.empty}" == "a floor's name can't be empty"
  expect "{BadName.in_use("attic")}" == "there's already a floor named attic"
  expect "{BadName.absent("attic")}" == "there's no floor named attic"
}
