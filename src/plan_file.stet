// Reads a plan from text such as this. A line that begins with a number continues the one above.
//
//   boundary 0,0 40,0 46,24
//     6,24
//   obstacle north pillar: 10,10 14,10 12,13.5  # The name is optional.
//   point drain: 30,5
import ./geometry { Point, point_rule, read_number }
import ./plan { Feature, Plan, Shape }
import ./polygon { Polygon }

// The search takes a byte for each cell, so a larger boundary is more likely a slip of units than
// something to spend the machine's memory on.
const max_cells_across = 20_000

pub type Mistake { line: Int?, message: Text }

pub Mistake is Shown {
  fn text(self) -> Text {
    if @line is some(line) { "line {line}: {@message}" } else { @message }
  }
}

type Keyword = boundary | obstacle | point

// A feature as it's written, before its shape is checked.
type Entry { keyword: Keyword, name: Text, line: Int, points: List<Point> }

// Only a line feed ends a line, but some editors also start a new one after these.
table LineBreak       | encoded: Str | description: Str {
  carriage_return     | "\r"         | "a carriage return"
  form_feed           | "\u{c}"      | "a form feed"
  vertical_tab        | "\u{b}"      | "a vertical tab"
  next_line           | "\u{85}"     | "a next-line character (U+0085)"
  line_separator      | "\u{2028}"   | "a line separator (U+2028)"
  paragraph_separator | "\u{2029}"   | "a paragraph separator (U+2029)"
}

const number_starts = ascii_set("0123456789+-.")
const comment_margin = ascii_set("# \t")
const keyword_ends = ascii_set(" \t:")

fn read_points(text: Str, line: Int) -> List<Point> {
  text.words().map(word => {
    Point.read(word) else fail Mistake { line, message: "\"{word}\" {point_rule}" }
  })
}

// A point may have the next word stuck to it, where a line break was lost.
fn starts_like_a_point(word: Str) -> Bool {
  (x, some(rest)) = word.cut(',') else return false
  read_number(x) is not none and rest.get(0) is some(byte) and number_starts.has(byte)
}

fn read_name(label: Str, line: Int) -> Text {
  name = label.trim()
  if name.chars.any(char => char.is_unsafe_to_print()) {
    fail Mistake { line, message: "a name can't have a tab or another control character" }
  }

  // Otherwise a stray colon, or two lines run together, would drop all the points before it.
  if name.words().first_where(word => starts_like_a_point(word)) is some(word) {
    message = "\"{word}\" looks like a point, but it's in the name before the colon"
    fail Mistake { line, message }
  }

  name
}

// Whether a # cuts the name short, as in `obstacle pillar #2: 6,6`, and so hides the points.
fn is_name_cut_short(before_comment: Str, comment: [u8]) -> Bool {
  comment.has(':')
    and not before_comment.has(':')
    and not before_comment.words().any(word => starts_like_a_point(word))
}

fn read_entry(text: Str, comment: [u8], line: Int) -> Entry {
  word = text[..text.find_in_or_end(keyword_ends)]
  keyword = Keyword.from_name(word)
    else fail Mistake { line, message: "expected boundary, obstacle or point, not \"{word}\"" }

  rest = text[word.size..]
  if is_name_cut_short(rest, comment) {
    message = "a name can't have a #. Remove it, or if it starts a comment, put a colon before it"
    fail Mistake { line, message }
  }

  (label, some(points)) = rest.cut(':')
    else return Entry { keyword, name: "", line, points: read_points(rest, line) }

  Entry { keyword, name: read_name(label, line), line, points: read_points(points, line) }
}

// Drops the spaces and line breaks at the end. It works on bytes, since a comment needn't be UTF-8.
fn read_comment(bytes: [u8], line: Int) -> [u8] {
  if bytes.is_empty() { return bytes }

  var comment = bytes.trim_end()
  while LineBreak.all.first_where(kind => comment.ends_with(kind.encoded)) is some(last) {
    comment = comment[..comment.size - last.encoded.size].trim_end()
  }

  // An editor would show what follows it as a line of its own, which may be an obstacle.
  if LineBreak.all.first_where(kind => comment.contains(kind.encoded)) is some(found) {
    message = "a comment has {found.description} in it, but lines must end with a line feed"
    fail Mistake { line, message }
  }

  comment
}

// Whether a comment reads as a shape's first line, as `# obstacle shed:` does.
fn is_heading(comment: [u8]) -> Bool {
  (word, _) = comment.trim_start_chars(comment_margin).cut_in(keyword_ends)
  word.utf8() is some(name) and Keyword.from_name(name) is not none
}

fn read_entries(input: [u8]) -> List<Entry> {
  var entries = List<Entry>(), line = 0
  var commented_heading: Int? = none  // Its line, if only comments and blank lines have followed.
  for bytes in (input.strip_prefix("\u{feff}") else input).split('\n') {
    line += 1
    comment_start = bytes.find_or_end('#')
    comment = read_comment(bytes[comment_start..], line)
    text = bytes[..comment_start].trim().utf8()
      else fail Mistake { line, message: "this isn't UTF-8" }

    if text.is_empty() {
      if is_heading(comment) { commented_heading = line }
    } else if number_starts.has(text[0]) and not entries.is_empty() {
      if commented_heading is some(heading) {
        message = "these numbers follow a heading that's commented out on line {heading}. "
          + "Comment them out too, or restore or remove that heading"
        fail Mistake { line, message }
      }

      entries[entries.size - 1].points.append(read_points(text, line))
    } else {
      entries.push(read_entry(text, comment, line))
      commented_heading = none
    }
  }

  entries
}

fn Entry.mistake(self, message: Str) -> Mistake { Mistake { line: @line, message } }

fn Entry.polygon(self) -> Polygon {
  Polygon(@points) catch flaw {
    fail match flaw {
      :too_few_corners => @mistake("the {@keyword.name} needs at least 3 different corners")
      :meets_itself(a, b) =>
        @mistake("the {@keyword.name} crosses or touches itself: {a} meets {b}")
    }
  }
}

fn Entry.shape(self) -> Shape {
  match @keyword {
    :obstacle => :obstacle(@polygon())
    :point => {
      [point] = @points else fail @mistake("a point needs exactly one X,Y")
      :point(point)
    }
    :boundary => {
      polygon = @polygon()
      frame = polygon.frame()
      if max(frame.width(), frame.height()) > max_cells_across {
        size = "{frame.width()} x {frame.height()}"
        fail @mistake(
          "the boundary spans {size} cells, and the most is {max_cells_across} each way"
        )
      }

      :boundary(polygon)
    }
  }
}

pub fn read(input: [u8]) -> Plan {
  var features = List<Feature>(), boundary_line: Int? = none
  for entry in read_entries(input) {
    if entry.keyword is :boundary {
      if boundary_line is some(first) { fail entry.mistake("line {first} already gave a boundary") }
      boundary_line = entry.line
    }

    name = if entry.name.is_empty() { entry.keyword.name } else { entry.name[..] }
    features.push(Feature { shape: entry.shape(), name, line: entry.line })
  }

  if boundary_line is none {
    fail Mistake { line: none, message: "the plan has no boundary" }
  }

  Plan { features }
}
