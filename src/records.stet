// The format's syntax. A record begins with `~` and a letter, each of its fields ends with `|`, and
// `\` separates a field's subfields. Blanks and line breaks around those marks mean nothing.
import ./problems { Problems }

// A field or a subfield, and the line of the file on which its text begins.
pub data Field { text: Str, line: Int }

pub data Record {
  letter: Str,
  line: Int,
  // The standard numbers fields from 1. Here too, since the letter is first.
  fields: List<Field>,
  // Whether there's text after the last `|`, which the standard says to ignore.
  has_tail: Bool,
}

// DOS programs end a file with the byte 0x1A.
const blanks = ascii_set(" \t\r\n\x1a")

// Splits a field at each `separator`, and keeps the empty parts.
fn Field.split(self, separator: Ascii) -> List<Field> {
  var parts = List<Field>(), line = @line
  for part in @text.split(separator) {
    leading_blanks = part[..part.skip(0, blanks)]
    parts.push(Field { text: part.trim_chars(blanks), line: line + leading_blanks.count("\n") })
    line += part.count("\n")
  }

  parts
}

// The `\` after the last subfield is optional, and so doesn't begin another.
pub fn Field.subfields(self) -> List<Field> {
  var parts = @split('\\')
  if parts.last() is some(last) and last.text.is_empty() { _ = parts.pop() }
  parts
}

// The subfields in groups of `size`. A short last group is filled up, and empty groups are dropped.
pub fn Field.groups(self, size: Size) -> List<List<Field>> {
  require size > 0

  var parts = @subfields()
  parts.grow_to(parts.size.round_up(size), Field { text: "", line: @line })
  parts.chunks(size).filter(group => group.any(part => part.text != "")).map(group => copy group)
}

// A record may leave out its last fields, which are then empty.
pub fn Record.field(self, number: Size) -> Field {
  @fields.get(number) else Field { text: "", line: @line }
}

// A field may leave out its last subfields too.
pub fn text_at(subfields: [Field], index: Size) -> Str { subfields.get(index)?.text else "" }

// Whether the record breaks off in the middle of one of its first `count` fields.
fn Record.is_cut_within(self, count: Size) -> Bool { @has_tail and @fields.size <= count }

// Whether the record breaks off within the fields that matter. Its reader has to report that.
pub fn Record.breaks_off(self) -> Bool {
  @has_tail and match @letter {
    "T" => @is_cut_within(2)
    "K" => @is_cut_within(3)
    "C" | "M" | "N" => @is_cut_within(4)
    // The third field matters if it's the only one with lines.
    "D" | "Y" => @is_cut_within(if @field(2).groups(3).is_empty() { 3 } else { 2 })
    else => false
  }
}

// What every message says of such a record.
pub const how_it_breaks_off = "breaks off without a closing |"

pub fn Record.break_message(self) -> Text { "the ~{@letter} record {how_it_breaks_off}" }

// Returns false, with an error, if the record breaks off.
pub fn Record.check_whole(self, edit problems: Problems) -> Bool {
  if not @breaks_off() { return true }
  problems.error(@line, @break_message())
  false
}

// The line of a file's last `~`, unless the file ends with `|`, as a whole one does.
pub fn unclosed_line(text: Str) -> Int? {
  if text.trim_chars(blanks).ends_with("|") { return none }
  text[..try text.find_last('~')].count("\n") + 1
}

// CR, LF and CR LF each end one line. After this, nothing can depend on which a file uses.
pub fn with_lf_ends(text: Str) -> Text { text.replace("\r\n", "\n").replace("\r", "\n") }

// Lines are counted by their LFs.
pub fn split(text: Str) -> List<Record> {
  pieces = Field { text, line: 1 }.split('~')
  pieces[1..].map(piece => {
    var fields = piece.split('|')
    letter = fields[0].text
    has_tail = fields.pop() is some(tail) and not tail.text.is_empty()
    Record { letter, line: piece.line, fields, has_tail }
  })
}
