test "titles may be worded as the rig likes" {
  row = each(
    "w,x,y,z",
    `"q0","q1","q2","q3"`,
    `"0","1","2","3"`,
    "e0 e1 e2 e3",
    "Die,Yaw (deg),Pitch (deg),Roll (deg)",
    "Die\tAngle 1\tAngle 2\tAngle 3",
    "Die Angle 1 Angle 2 Angle 3",
    "Angle 1 Angle 2 Angle 3",
    "Column 1\tColumn 2\tColumn 3\tColumn 4",
    "1st angle, 2nd angle, 3rd angle",
    "Yaw (°)\tPitch (°)\tRoll (°)",
    "偏航,俯仰,滚转",
    "#,yaw,pitch,roll",
    ",yaw,pitch,roll,,,,,",
    "die;yaw;pitch;roll",
    "Orientation",
    "w,x,y,z\r",
  )
  expect is_titles(row, each(Naming.all))
}

// This is Latin-1.
expect is_titles(concat(["Yaw ", [0xb0], ",Pitch ", [0xb0]]), :unnamed)

test "a roll isn't titles, even if it's damaged" {
  numbers = each(
    "0 0 0",
    "1,0,0,0",
    "2 0 0 0",
    "0.7 0.7",
    "0",
    "0 -",
    "1,,0,0",
    "0 0 nan",
    "x 0 0",
    "0,x,0",
    "0,ERR,ERR",
    "0,ERR,ERR,ERR",
    "0 0 0 sensor timed out",
    "1e999 0 0",
    "\u{feff}0 0 0",
    "NaN NaN NaN",
    "-inf,+inf,inf",
    "#N/A,#N/A,#N/A",
    ",,",
  )
  expect not is_titles(numbers, :unnamed)
  separator = if numbers.has(',') { "," } else { " " }
  expect not is_titles("{each("A", "7", "A.1")}{separator}{numbers}", :named)
}

test "titles that run on into the rolls aren't just titles" {
  expect not is_titles(each("w,x,y,z1,0,0,0", "w,x,y,z\r1,0,0,0", "w x y z\rx"), each(Naming.all))
}

test excerpt {
  "yaw\tpitch\t\troll"               => "yaw pitch  roll"
  "a\u{1b}[2Jb\u{7f}c\u{85}d\u{9f}e" => "a [2Jb c d e"
  "\u{feff} \t\u{1}yaw \u{7f}\r"     => "yaw"
  "\u{a0}φ \u{fffd}"                 => "\u{a0}φ \u{fffd}"
  ['a', 0xb0, 0xe2, 0x82, 'b', 0xff] => "a???b?"
  [0xed, 0xa0, 0x80, 0xc0, 0x80]     => "?????"
  "\u{1}"                            => ""
}

test "titles are cut after 60 characters, not counting what's left out" {
  sixty = each("x", "°", "偏", "🎲").repeat(60)
  margin = each("", "\u{feff}", " \t".repeat(40))
  expect excerpt("{margin}{sixty}{margin}") == sixty
  expect excerpt("{margin}{sixty}y{margin}") == "{sixty}..."
}

test "any titles are shown as a short line with no control characters" (row: List<u8>) {
  shown = excerpt(row)
  expect not shown.has_controls() and shown.trim() == shown
  expect shown.trim_suffix("...").char_count() <= 60
}
