// Draws the pod: tall blocks side by side, each with its nose at its depth below the waterline.
import unicode
import ./nap { Whale }

// What's shown of one whale. `lift` is how many bubbles were just blown beneath it.
pub data Column {
  name: Text,
  whale: Whale,
  total: Int,
  lift: Int = 0,
  has_just_woken: Bool = false,
  has_left_partner: Bool = false,
  has_right_partner: Bool = false,
}

const min_column_width = 9
const margin_width = 7
const sleeper: [Str] = [".---.", "|- -|", "|###|", ` \#/ `, `_/^\_`]

// Rows are numbered by depth, so the waterline is 0 and the air is negative.
fn Column.drawing_at(self, row: Int) -> Text {
  if not @whale.is_asleep() {
    return match row {
      -2 if @has_just_woken => "SNORT!"
      -1 if @has_just_woken => `\|/  `
      0 => if @has_just_woken { "(O##)=<" } else { "(o##)=<" }
      1 => @bubbles()
      else => ""
    }
  }

  below_nose = row - @whale.depth
  if below_nose == -1 and row > 0 { return "   z" }
  if below_nose == sleeper.size { return @bubbles() }
  sleeper.get(below_nose) else ""
}

fn Column.bubbles(self) -> Text {
  if @lift <= 4 { "o ".repeat(@lift).trim() } else { "o x{@lift}" }
}

fn Column.last_row(self) -> Int {
  body_end = if @whale.is_asleep() { @whale.depth + sleeper.size - 1 } else { 0 }
  body_end + if @lift > 0 { 1 } else { 0 }
}

fn Column.breath(self) -> Text {
  if not @whale.is_asleep() { return "awake" }
  "O".repeat(@whale.breath) + ".".repeat(nap.full_breath - @whale.breath)
}

table arrows(left: Bool, right: Bool) -> Str {
  true  | true  => "<>"
  true  | false => "<"
  false | true  => ">"
  false | false => ""
}

fn Column.truce(self) -> Text { arrows(@has_left_partner, @has_right_partner) }

fn line(margin: Str, columns: [Column], fill: Char, cell: fn(Column) -> Text) -> Text {
  var text = unicode.pad_end(margin, margin_width, fill)
  for column in columns {
    width = max(min_column_width, unicode.display_width(column.name) + 2)
    text.add(unicode.center(cell(column), width, fill))
  }

  text.trim_end()
}

// The margin shows what a whale scores for ending a turn with its nose in that row.
fn margin_at(row: Int) -> Text {
  depth = nap.SleepingDepth.of(row) else return ""
  "+{nap.dreams_at(depth)}".pad_start(4)
}

pub fn draw(columns: [Column]) -> Text {
  first_row = if columns.any(column => column.has_just_woken) { -2 } else { 0 }
  last_row = columns.map(column => column.last_row()).max() else 0
  var lines = List<Text>()
  for row in first_row..=last_row {
    fill: Char = if row == 0 { '~' } else { ' ' }
    lines.push(line(margin_at(row), columns, fill, column => column.drawing_at(row)))
  }

  lines.push(line("", columns, ' ', column => column.name))
  lines.push(line("depth", columns, ' ', column => "{max(column.whale.depth, 0)}"))
  lines.push(line("breath", columns, ' ', column => column.breath()))
  if columns.any(column => not column.truce().is_empty()) {
    lines.push(line("truce", columns, ' ', column => column.truce()))
  }

  lines.push(line("dreams", columns, ' ', column => "{column.whale.dreams}"))
  lines.push(line("total", columns, ' ', column => "{column.total}"))
  lines.join("\n")
}
