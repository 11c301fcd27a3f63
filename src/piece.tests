// Each placement as its turns, its column and a drawing.
fn ways(drawing: Str, well: Well, may_turn: Bool = true) -> List<Text> {
  shape = Shape.read(drawing) else panic("a test's drawing is wrong")
  shape.placements(well, may_turn).map(placement => {
    var text = "{placement.turns},{placement.column} "
    well.draw(placement.cells, edit text)
    text
  })
}

test "a piece turns clockwise, and starts at the top of the well" {
  expect ways("#../###", Well { width: 3, height: 3 }) == [
    "0,0 #../###/...",
    "1,0 ##./#../#..",
    "1,1 .##/.#./.#.",
    "2,0 ###/..#/...",
    "3,0 .#./.#./##.",
    "3,1 ..#/..#/.##",
  ]
}

test "in a well ten wide, the tetrominoes have their well-known numbers of placements" {
  counts = "IOTSZJL".bytes.map(name => {
    ways(tetromino_drawing(name) else panic("it's a tetromino"), Well { width: 10, height: 4 }).size
  })

  expect counts == [17, 9, 34, 17, 17, 34, 34]
}

test "each tetromino starts flat, and turns to look like its letter" {
  (name, turns, letter) = each(
    ("I", 1, "#../#../#../#.."),
    ("O", 0, "##./##./.../..."),
    ("T", 2, "###/.#./.../..."),
    ("S", 0, ".##/##./.../..."),
    ("Z", 0, "##./.##/.../..."),
    ("J", 3, ".#./.#./##./..."),
    ("L", 1, "#../#../##./..."),
  )

  drawing = tetromino_drawing(name[0]) else panic("it's a tetromino")
  expect ways(drawing, Well { width: 3, height: 4 }).has("{turns},0 {letter}")
}

test "a piece is only dropped in the ways that fit" {
  expect ways("####", Well { width: 2, height: 4 }) == ["1,0 #./#./#./#.", "1,1 .#/.#/.#/.#"]
  expect ways("####", Well { width: 2, height: 4 }, may_turn: false).is_empty()
  expect ways("####", Well { width: 3, height: 3 }).is_empty()
}

test "a blank border isn't part of a piece" {
  expect Shape.read("..../.##./....") == Shape.read("##")
}

test "a piece is a rectangle of marks, with a cell in it" {
  expect Shape.read(each("", "..", "#/", "#/##", "##/#", "#x")) is none
}
