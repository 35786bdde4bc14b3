// Measurement sheets, which work a quantity out from counts and dimensions.
import ./budget { Figure }
import ./number { Number }
import ./terms { Precision }

pub data Sheet {
  source_line: Int,
  // The total that the file states, which the rows prevail over.
  stated: Figure,
  rows: List<Row>,
}

pub type RowKind =
  | plain          // the product of its figures, or a comment if it has none
  | subtotal       // of the rows since the last subtotal
  | running_total  // of all the rows above
  | lump(Figure)   // the total of a record that has no figures
  | unreadable

// `figures` has the count, the length, the width and the height.
pub data Row { kind: RowKind, comment: Text = "", figures: List<Figure> = [], source_line: Int }

pub fn Row.is_measure(self) -> Bool {
  match @kind {
    :plain => @figures.any(figure => figure is not :absent)
    :subtotal | :running_total => false
    :lump(_) | :unreadable => true
  }
}

// What a row comes to. A number is none if it can't be worked out.
pub type Outcome = comment | partial(Number?) | subtotal(Number?)

pub data Tally { outcomes: List<Outcome>, total: Number? }

pub fn Sheet.tally(self, precision: Precision) -> Tally {
  zero = Number.zero(precision.partial)
  var outcomes = List<Outcome>(), running: Number? = zero, section: Number? = zero
  for row in @rows {
    if row.is_measure() {
      partial = partial_of(row, precision)
      running = sum(running, partial)
      section = sum(section, partial)
      outcomes.push(:partial(partial))
    } else if row.kind is :subtotal | :running_total {
      outcomes.push(:subtotal(if row.kind is :subtotal { section } else { running }))
      section = zero
    } else {
      outcomes.push(:comment)
    }
  }

  Tally { outcomes, total: running?.rounded(precision.measured) }
}

fn sum(left: Number?, right: Number?) -> Number? { (try left).plus(try right) }

fn partial_of(row: Row, precision: Precision) -> Number? {
  if row.kind is :lump(total) { return total.number()?.rounded(precision.measured) }
  if row.kind is :unreadable or row.figures.has(:invalid) { return none }

  var product = Number.whole(1)
  for figure in row.rounded_figures(precision) {
    if figure is some(given) { product = product.times(given) }
  }

  product.rounded(precision.partial)
}

pub fn Row.rounded_figures(self, precision: Precision) -> List<Number?> {
  List.filled_by(@figures.size, at => {
    @figures[at].number()?.rounded(if at == 0 { precision.count } else { precision.dimension })
  })
}
