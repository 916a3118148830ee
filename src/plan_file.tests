import sim
import ./samples { any_rough_plan, any_site, as_written, outline, point }

test "every part of the format is read" {
  text = """
    \u{feff}# A hall
    point café drain : 30,-5.5\r

    boundary 0,0 40,0
      # The far wall
      46,24\t6,24
    obstacle: 10,10 14,10 12,13.5  # note: unnamed
    """

  expect read(text).features == [
    Feature { shape: :point(point("30,-5.5")), name: "café drain", line: 2 },
    Feature { shape: :boundary(outline("0,0 40,0 46,24 6,24")), name: "boundary", line: 4 },
    Feature { shape: :obstacle(outline("10,10 14,10 12,13.5")), name: "obstacle", line: 7 },
  ]
}

fn refusal(input: [u8]) -> Text {
  _ = read(input) catch mistake { return "{mistake}" }
  "accepted"
}

test "a mistake in a word names the line that it's on" {
  expect refusal("wall 1,1") == `line 1: expected boundary, obstacle or point, not "wall"`
  expect refusal("\n1,1 2,2") == `line 2: expected boundary, obstacle or point, not "1,1"`
  expect refusal("boundary 0,0\n4,0 4;4") == "line 2: \"4;4\" {point_rule}"
  expect refusal("point drain 1,1") == "line 1: \"drain\" {point_rule}"
  expect refusal([0xff]) == "line 1: this isn't UTF-8"
  expect refusal("point a\u{1b}[2J: 1,1")
    == "line 1: a name can't have a tab or another control character"
}

test "a name may have numbers and commas, short of a point" {
  name = each("7", "2.5 m post", "row 3, seat 4", "column (3,4)", "C3,4", "3,north")
  expect read("boundary {name}: 0,0 4,0 0,4").features[0].name == name
}

test "a mistake in a shape names the line where it starts" {
  expect refusal(each("point", "point 1,1\n2,2")) == "line 1: a point needs exactly one X,Y"
  expect refusal("\nobstacle 0,0\n1,1") == "line 2: the obstacle needs at least 3 different corners"
  expect refusal("boundary 0,0 4,4 4,0 0,4")
    == "line 1: the boundary crosses or touches itself: "
      + "the edge from 0,0 to 4,4 meets the edge from 4,0 to 0,4"
}

test "a plan has exactly one boundary" {
  expect refusal(each("", "point 1,1")) == "the plan has no boundary"
  expect refusal("boundary 0,0 4,0 0,4\nboundary 0,0 4,0 0,4")
    == "line 2: line 1 already gave a boundary"
}

test "only the boundary has a limit on its size" {
  expect refusal("boundary 0,0 20000,0 0,20000\nobstacle -1e9,0 1e9,0 0,1e9") == "accepted"
  expect refusal("boundary 0,0 20000.5,0 0,4")
    == "line 1: the boundary spans 20001 x 4 cells, and the most is 20000 each way"
  expect refusal("boundary 0,0 4,0 0,20001")
    == "line 1: the boundary spans 4 x 20001 cells, and the most is 20000 each way"
}

// Writes a plan as a person might, and says which line each feature starts on.
fn written(plan: Plan) -> (List<Text>, List<Feature>) {
  var lines = List<Text>(), features = List<Feature>()
  for index, feature in plan.features {
    (keyword, points) = as_written(feature.shape)
    if Sim.below(3) == 0 { lines.push(sim.one_of(["", "  # point 1,1"])) }
    is_named = Sim.below(2) == 0
    name = if is_named { "no. {index}" } else { "{keyword}" }
    features.push(Feature { shape: feature.shape, name, line: lines.size + 1 })

    var line = if is_named { "{keyword} {name}:" } else { "{keyword}" }
    for at in points {
      if Sim.below(4) == 0 {
        lines.push(line)
        line = sim.one_of(["{at}", "  {at}"])
      } else {
        line += sim.one_of([" {at}", "\t{at}"])
      }
    }

    lines.push(line)
  }

  (lines, features)
}

test "a plan reads back the same, however it's laid out" (dents: u8) {
  (lines, features) = written(any_rough_plan(any_site(), dents))
  for ending in ["\n", "\r\n", " # note 1,1\n", "#\r\n"] {
    expect read(lines.join(ending)).features == features
  }

  // Straight after a keyword, this comment would be a name with a # in it.
  noted = lines.map(line => if Keyword.from_name(line) is none { "{line}" } else { "{line}:" })
  expect read(noted.join(" # note: 1,1\n")).features == features
}

test "a bad number on any line is refused, with that line" (dents: u8) {
  (lines, _) = written(any_rough_plan(any_site(), dents))
  word = sim.one_of(["1,0.0000001", "-1000000000.000001,0", "1,2,3", "4", "1,1e-7", "1O,1"])
  for index, line in lines {
    if not line.has(',') or line.has('#') { continue }
    var damaged = copy lines
    damaged[index] = "{line} {word}"
    expect refusal(damaged.join("\n")) == "line {index + 1}: \"{word}\" {point_rule}"
  }
}

fn points_in(features: [Feature]) -> List<Point> {
  features.flat_map(feature => as_written(feature.shape).1)
}

test "no slip between two words loses a point without a refusal" (dents: u8) {
  (lines, features) = written(any_rough_plan(any_site(), dents))
  text = lines.filter(line => not line.has('#')).join("\n")
  for at, byte in text.bytes {
    if not byte.is_space() { continue }
    slip = sim.one_of(["", " ", "\n", ":", ": ", " pillar: "])
    plan = read(text[..at] + slip + text[at + 1..]) catch _ { continue }
    expect points_in(plan.features) == points_in(features)
  }
}

test "a line that ends with only a carriage return can't hide the next in its comment" {
  message = "a comment has a carriage return in it, but lines must end with a line feed"
  expect refusal("boundary 0,0 4,0 0,4 # hall\robstacle 0,0 1,0 0,1\r") == "line 1: {message}"
  expect refusal("boundary 0,0 4,0 0,4\n# drains\rpoint 1,1\n") == "line 2: {message}"
  expect refusal("boundary 0,0 4,0 0,4 # hall\r\r\n#\r") == "accepted"
}

fn refused_line(input: [u8]) -> Int? {
  _ = read(input) catch mistake { return mistake.line }
  none
}

fn expect_refused_at(line: Int, lines: [Text]) {
  for ending in ["\n", "\r\n"] {
    expect refused_line(lines.join(ending)) == line
    expect refused_line(lines.join(ending) + ending) == line
  }
}

test "a # anywhere in any shape's name is refused, with its line" (dents: u8) {
  (lines, features) = written(any_rough_plan(any_site(), dents))
  for feature in features {
    (keyword, heading) = (as_written(feature.shape).0, lines[feature.line - 1])
    points = heading.cut(':').1 else heading[keyword.size..]
    label = sim.one_of(["", " 2", " pillar 2", " #2", " row 3, seat 4", " column (3,4)"])
    for at in 0..=label.size {
      var damaged = copy lines
      damaged[feature.line - 1] = "{keyword}{label[..at]}#{label[at..]}:{points}"
      expect_refused_at(feature.line, damaged)
    }
  }
}

test "a comment on a shape's first line may have a colon, after a colon or a point" {
  expect refusal("boundary # in cm\n0,0 4,0 0,4") == "accepted"
  shape = each("obstacle shed: # note: wooden\n0,0 1,0 0,1", "point 3,4 # note: drain")
  expect refusal("boundary 0,0 4,0 0,4\n{shape}") == "accepted"
  expect refused_line("boundary # units: cm\n0,0 4,0 0,4") == 1
}

fn is_numbers(line: Str) -> Bool { Point.read(line.words().first() else "") is not none }

// The number of the last line of the shape that starts on line `first`.
fn last_line(lines: [Text], first: Int) -> Int {
  var last = first
  while last < lines.size and is_numbers(lines[last]) { last += 1 }
  last
}

test "a shape can be commented out whole, but not just the top of it" (dents: u8) {
  (lines, features) = written(any_rough_plan(any_site(), dents))
  for feature in features {
    last = last_line(lines, feature.line)
    var damaged = copy lines
    for line in feature.line..=last {
      damaged[line - 1] = sim.one_of(["#", "# ", "  ## ", "\t#\t# "]) + lines[line - 1]
      if line == last { break }

      gap = List.filled_by(Sim.below(3), _ => "{sim.one_of(["", " \t", "#", "# moved in May"])}")
      expect_refused_at(line + gap.size + 1, damaged[..line] + gap + damaged[line..])
    }

    if feature.shape is :boundary(_) {
      expect refusal(damaged.join("\n")) == "the plan has no boundary"
    } else {
      expect read(damaged.join("\n")).features == features.filter(other => other != feature)
    }
  }
}

test "a comment is a heading only if its first word is exactly a keyword" {
  for comment in ["#point", "# obstacle\tshed", "# boundary: old", "# point of entry"] {
    expect_refused_at(3, ["boundary 0,0 4,0", comment, "0,4"])
  }

  for comment in [
    "# points:", "# Point", "# point, then", "# point#2", "# a point", "4,4 # point",
  ] {
    expect refusal("boundary 0,0 4,0\n{comment}\n0,4") == "accepted"
  }
}

const other_line_breaks = "\r\u{b}\u{c}\u{85}\u{2028}\u{2029}"

// Up to three spaces, tabs and line breaks that aren't line feeds.
fn any_blanks() -> Text {
  blanks = " \t{other_line_breaks}".char_list()
  List.filled_by(Sim.below(4), _ => "{sim.one_of(blanks)}").join("")
}

test "no line break lets a comment hide any line of a plan" (dents: u8) {
  (lines, _) = written(any_rough_plan(any_site(), dents))
  for line in 1..lines.size {
    if lines[line].is_empty() { continue }
    for line_break in other_line_breaks.chars {
      var damaged = copy lines
      hidden = damaged.remove(line)
      damaged[line - 1] += "{sim.one_of(["#", " # note"])}{line_break}{any_blanks()}{hidden}"
      expect_refused_at(line, damaged)
    }
  }
}

test "only spaces, tabs and more breaks may follow a line break in a comment" {
  for first in other_line_breaks.chars {
    for second in other_line_breaks.chars {
      expect refusal("boundary 0,0 4,0 0,4 # hall{first} \t{second} ") == "accepted"
      expect_refused_at(3, ["boundary 0,0 4,0", "# point{first}{second}", "0,4"])
    }

    expect refused_line(concat(["boundary 0,0 4,0 0,4 #", [0xe2], "{first}", [0x85]])) == 1
  }
}

// Some of these share bytes with a line break. A ? stands for the byte 0x85, which isn't UTF-8.
const comment_parts = [
  "#",
  " ",
  "\t",
  ":",
  "boundary",
  "obstacle",
  "point",
  "1,1",
  "Å",
  "\u{a0}",
  "\u{2026}",
  "?",
]

fn any_comment(start: Str) -> Text {
  parts = List.filled_by(Sim.below(6), _ => "{sim.one_of(comment_parts)}")
  "{sim.one_of(["#", " # "])}{start}{parts.join("")}{any_blanks()}"
}

test "no other comment changes a plan's shapes or their names" (dents: u8) {
  (lines, features) = written(any_rough_plan(any_site(), dents))
  var noted = List<Text>()
  for line in lines {
    // Among a shape's lines, a comment mustn't be a heading. After a bare keyword, it has no colon.
    start = if is_numbers(line) { sim.one_of(["points", "Obstacle", "1,1 ", ":"]) } else { "" }
    for _ in 0..Sim.below(3) { noted.push(any_comment(start)) }
    comment = any_comment("")
    noted.push(
      line + if Keyword.from_name(line) is none { comment } else { comment.replace(":", "") }
    )
  }

  noted.push(any_comment(""))
  for ending in ["\n", "\r\n"] {
    found = read(noted.join(ending).bytes.replace("?", [0x85])).features
    expect found.map(feature => (feature.shape, feature.name))
      == features.map(feature => (feature.shape, feature.name))
  }
}
