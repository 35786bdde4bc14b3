// A budget as its file states it, and any quotes for it, before anything is rounded or priced.
import ./measurement { Sheet }
import ./number { Number }
import ./problems { Problems }
import ./records { Field }
import ./terms { Terms }

// A position in `Budget.concepts`.
pub type Id = Size

pub data Budget {
  terms: Terms = Terms {},
  concepts: List<Concept> = [],
  // Every code and synonym, without its # marks.
  ids: Map<Text, Id> = Map(),
  // Whether any quote was given, even one that was refused.
  has_quotes: Bool = false,
}

pub type Kind =
  | root
  | chapter
  | percentage(mask: Text)  // It covers the earlier lines whose codes begin with the mask.
  | cost                    // a work item, a material, labor or a machine

// What a concept's type says it is. Resources are listed in this order.
pub table Category | title: Str {
  labor            | "Labor"
  machinery        | "Machinery"
  materials        | "Materials"
  other            | "Other"
}

pub table category_of(stated_type: Str) -> Category {
  "1"  => :labor
  "2"  => :machinery
  "3"  => :materials
  else => :other
}

pub data Concept {
  code: Text,
  kind: Kind,
  source_line: Int,
  unit: Text = "",
  summary: Text = "",
  description: Text = "",
  price: Figure = :absent,
  category: Category = :other,
  lines: List<Line> = [],
  // Whether some of the decomposition couldn't be read, so that `lines` may be incomplete.
  is_damaged: Bool = false,
  // A price from the command line, which prevails over whatever the file makes the concept cost.
  quote: Number? = none,
}

// Whether the concept's price comes from its lines, and not from a quote or a stated price.
pub fn Concept.is_composite(self) -> Bool { @quote is none and not @lines.is_empty() }

// A line of a decomposition.
pub data Line {
  // The concept's main code, even if the file uses a synonym here.
  code: Text,
  // This is none if the file doesn't define the code.
  concept: Id?,
  factor: Figure,
  yield: Figure,
  source_line: Int,
  sheet: Sheet? = none,
}

// The sheet that gives the line's quantity, in place of its yield. One with only comments doesn't.
pub fn Line.measurement(self) -> read Sheet? {
  if @sheet is some(sheet) and sheet.rows.any(row => row.is_measure()) { sheet } else { none }
}

// A number in the file. An empty field may have a default, but an invalid one never has.
pub type Figure = absent | invalid | given(Number)

// Reports an invalid number. `name` says what it's for.
pub fn Figure.read(field: Field, name: Str, edit problems: Problems) -> Figure {
  if field.text.is_empty() { return :absent }
  if Number.read(field.text) is some(number) { return :given(number) }

  problems.error(field.line, "the {name} \"{field.text}\" isn't a number")
  :invalid
}

pub fn Figure.number(self) -> Number? {
  if self is :given(number) { number } else { none }
}

// The # that marks a chapter, and the ## that marks the root, are optional in a reference.
pub fn without_marks(code: Str) -> Str { code.trim_suffix("#").trim_suffix("#") }

// % and & are treated alike, so a & adds no waste to the quantities of resources.
pub fn find_percent_sign(code: Str) -> Size? { code.find_in(ascii_set("%&")) }

pub fn kind_of(code: Str) -> Kind {
  if code.ends_with("##") { return :root }
  if code.ends_with("#") { return :chapter }

  sign = find_percent_sign(code) else return :cost
  :percentage(code[..sign])
}

pub fn Concept.is_chapter(self) -> Bool { @kind is :root | :chapter }

// A damaged concept may have lost its lines, and has its own error.
pub fn Concept.has_no_price(self) -> Bool {
  @quote is none and @lines.is_empty() and @price is :absent and not @is_damaged
}

// An item can't contain a chapter, whose own items already have their indirect costs.
pub fn Budget.is_chapter_in_item(self, parent: Concept, line: Line) -> Bool {
  not parent.is_chapter() and line.concept is some(id) and @concepts[id].is_chapter()
}

// Whether a concept is an item of some chapter, and whether it's an ingredient of something else.
pub data Roles { is_item: Bool = false, is_ingredient: Bool = false }

pub fn Budget.roles(self) -> List<Roles> {
  var roles = List.filled(@concepts.size, Roles {})
  for parent in @concepts {
    for line in parent.lines {
      id = line.concept else continue
      if parent.is_chapter() { roles[id].is_item = true } else { roles[id].is_ingredient = true }
    }
  }

  roles
}

pub fn Budget.find(self, code: Str) -> Id? { try @ids.get(without_marks(code)) }

// The code that stands for a synonym. One that isn't defined just loses its marks.
pub fn Budget.main_code(self, code: Str) -> Text {
  if @find(code) is some(id) { @concepts[id].code } else { without_marks(code) }
}

test "a code says what kind of concept it is" {
  expect kind_of("OBRA##") == :root and kind_of("01#") == :chapter and kind_of("I&D#") == :chapter
  expect kind_of("%CI") == :percentage("") and kind_of("MO&5%") == :percentage("MO")
  expect kind_of("E07#2") == :cost and kind_of("E07##2") == :cost
}
