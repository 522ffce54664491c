// The designer judges rows by eye, so values that differ have to look different.
import armstrong { Design, Field, Pair }
import ./model { rule }

test "a room with a space after it doesn't seem to be in two buildings" {
  fields = [
    Field { name: "room", samples: ["A1", "A2", "A1 "] },
    Field { name: "building", samples: ["North", "South"] },
  ]

  expect "{Design.new(fields, [rule("room", "building")])}".lines()
    == [`#  room   building`, `0  "A1"   North`, `1  "A2"   North`, `2  "A1 "  South`]
}

test "a comma in a value doesn't pass for the end of it" {
  pair = Pair { first: ["Smith, Jo", "1"], second: ["Smith", "Jo, 1"] }
  expect "{pair}" == `("Smith, Jo", "1") and ("Smith", "Jo, 1")`
}
