// The ~K record, which declares how many decimals each stage keeps, and the budget's surcharges.
import unicode
import ./number { Number }
import ./problems { Unreadable }
import ./records { Field, Record, text_at }

// Far more than any program declares. Without a limit, a few bytes could ask for gigabytes.
pub type Places = Int where 0 <= it <= 99

// The defaults are the standard's. Each comment has the standard's name in the third field of ~K,
// and then in the older first field.
pub data Precision {
  count: Places = 2,             // DN, DN: a measurement's number of equal parts
  dimension: Places = 2,         // DD, DD: its length, width and height
  partial: Places = 2,           // DSP, DS: one row's result
  measured: Places = 2,          // DS, DS: the total of the rows
  factor: Places = 3,            // DFS, DR
  yield: Places = 3,             // DRS, DR: a yield, and its product with the factor
  line_amount: Places = 2,       // DI, DI: quantity × price, and the indirect costs
  direct_cost: Places = 2,       // DI, DP: the sum of a decomposition
  simple_price: Places = 2,      // DES, DC: an ingredient with no decomposition
  compound_price: Places = 2,    // DEC, DC: an ingredient with one
  item_price: Places = 2,        // DUO, DC: an item of a chapter
  chapter_quantity: Places = 3,  // DRC, DR: a factor, a yield and their product, in a chapter
  chapter_amount: Places = 2,    // DC, DM: quantity × price, in a chapter
}

pub data Terms {
  precision: Precision = Precision {},
  indirect_percent: Number = Number.whole(0),
  currency: Text = "",
  // Whether the file declares overheads, profit, a discount or VAT, which a bill doesn't add.
  has_markups: Bool = false,
}

// Every figure depends on this record, so any fault in it makes the file unreadable.
pub fn read(record: Record) -> Terms {
  if record.breaks_off() {
    fail Unreadable { line: record.line, message: record.break_message() }
  }

  older = read_group(record.field(1), size: 8)
  newer = read_group(record.field(3), size: third_field_size(record.field(3)))
  percents = record.field(2).subfields().map(field => read_percent(field))
  Terms {
    precision: precision_from(older, newer),
    indirect_percent: percents.first() else Number.whole(0),
    currency: newer.currency else older.currency else "",
    has_markups: percents.size > 1 and percents[1..].any(percent => not percent.is_zero()),
  }
}

fn precision_from(older: Group, newer: Group) -> Precision {
  usual = Precision {}
  Precision {
    count: newer.at(9) else older.at(0) else usual.count,
    dimension: newer.at(10) else older.at(1) else usual.dimension,
    partial: newer.at(12) else newer.at(11) else older.at(2) else usual.partial,
    measured: newer.at(11) else older.at(2) else usual.measured,
    factor: newer.at(3) else older.at(3) else usual.factor,
    yield: newer.at(4) else older.at(3) else usual.yield,
    line_amount: newer.at(7) else older.at(4) else usual.line_amount,
    direct_cost: newer.at(7) else older.at(5) else usual.direct_cost,
    simple_price: newer.at(8) else older.at(6) else usual.simple_price,
    compound_price: newer.at(13) else older.at(6) else usual.compound_price,
    item_price: newer.at(6) else older.at(6) else usual.item_price,
    chapter_quantity: newer.at(0) else older.at(3) else usual.chapter_quantity,
    chapter_amount: newer.at(1) else older.at(7) else usual.chapter_amount,
  }
}

// The precisions for one currency.
data Group { places: List<Places?>, currency: Text? }

fn Group.at(self, index: Size) -> Places? { try @places.get(index) }

// Reads the first currency's group, which has `size` precisions and then the currency.
fn read_group(field: Field, size: Size) -> Group {
  subfields = field.subfields()
  places = subfields.first_items(size).map(subfield => read_places(subfield))
  currency = text_at(subfields, size)

  // It's likely to be a count too many, and then the others may be out of step.
  if has_digit(currency) {
    fail Unreadable {
      line: subfields[size].line,
      message: "~K has \"{currency}\" where a currency should be, after {size} precisions",
    }
  }

  Group { places, currency: if currency.is_empty() { none } else { currency } }
}

// The third field may lack its last one or two precisions, so that the currency comes sooner. The
// longest reading is tried first, since a word before the real currency is a malformed count.
fn third_field_size(field: Field) -> Size {
  subfields = field.subfields()
  for size in reverse 12..=14 {
    if is_currency(text_at(subfields, size)) { return size }
  }

  14
}

// Such as EUR, Pts., US$ or €, but not a mistyped count such as 2x.
fn is_currency(text: Str) -> Bool {
  not has_digit(text)
    and text.chars.any(c => unicode.is_letter(c) or unicode.category(c) is :currency_symbol)
}

fn has_digit(text: Str) -> Bool { text.bytes.any(byte => byte.is_digit()) }

// A negative count means "at most", which rounds in the same way.
fn read_places(field: Field) -> Places? {
  if field.text.is_empty() { return none }
  if field.text.trim_prefix("-").parse_digits(10) is some(count)
      and Places.of(count) is some(places) {
    return places
  }

  fail Unreadable {
    line: field.line,
    message: "~K has \"{field.text}\" where a count of decimals from 0 to 99 should be",
  }
}

fn read_percent(field: Field) -> Number {
  if field.text.is_empty() { return Number.whole(0) }
  Number.read(field.text) else fail Unreadable {
    line: field.line,
    message: "~K has \"{field.text}\" where a percentage should be",
  }
}
