// Measurement sheets, which work a quantity out from counts and dimensions.
import ./budget { Figure }
import ./formula { Formula }
import ./number { Exact, Number, exact }
import ./terms { Precision }

pub data Sheet {
  source_line: Int,
  // The total that the file states, which the rows prevail over.
  stated: Figure,
  rows: List<Row>,
}

pub type RowKind =
  | plain              // the product of its figures, or a comment if it has none
  | formula(Formula?)  // in force until the next one, and none if its comment is empty
  | subtotal           // of the rows since the last subtotal
  | running_total      // of all the rows above
  | lump(Figure)       // the total of a record that has no figures
  | unreadable

// `figures` has the count, the length, the width and the height.
pub data Row { kind: RowKind, comment: Text = "", figures: List<Figure> = [], source_line: Int }

// Whether the row adds to the sheet's total.
pub fn Row.is_measure(self) -> Bool {
  has_figures = @figures.any(figure => figure is not :absent)
  match @kind {
    :plain | :formula(none) => has_figures
    :formula(some(own)) => has_figures or not own.waits_for_figures()
    :subtotal | :running_total => false
    :lump(_) | :unreadable => true
  }
}

// The row's own formula, and not one that it inherits.
pub fn Row.formula(self) -> read Formula? {
  if @kind is :formula(some(own)) { own } else { none }
}

pub fn Row.has_malformed_formula(self) -> Bool { @formula() is some(own) and own.is_malformed }

// What a row comes to. A number is none if it depends on one that can't be read or worked out.
pub type Outcome = comment | partial(Number?) | subtotal(Number?) | unsolved(formula.Fault)

pub data Tally {
  outcomes: List<Outcome>,
  // For each row, the position of the row whose formula is in force there. It may be the same row.
  formula_rows: List<Size?>,
  // If a formula is unsolved, this is the total that the file states, if any.
  total: Number?,
}

pub fn Sheet.tally(self, precision: Precision) -> Tally {
  claim result.outcomes.size == @rows.size
  claim exact(result.total) == exact_total(result.outcomes, @stated, precision)

  // A malformed formula never counts as nothing, or as any other figure.
  claim if any row in @rows { row.has_malformed_formula() } {
    result.total is none or exact(result.total) == stated_total(@stated, precision)
  }

  zero = Number.zero(precision.partial)
  var outcomes = List<Outcome>(), running: Number? = zero, section: Number? = zero
  var formula_rows = List<Size?>(), in_force: Size? = none
  for at, row in @rows {
    invariant exact(running) == exact_sum(outcomes, precision.partial)
    invariant if any done in @rows[..at] { done.has_malformed_formula() } { running is none }

    if row.kind is :formula(own) {
      in_force = if own is none { none } else { at }
    }

    formula_rows.push(in_force)
    if row.is_measure() {
      taken = if in_force is some(origin) { @rows[origin].formula() } else { none }
      outcome = measure(row, taken, precision)
      partial = if outcome is :partial(number) { number } else { none }
      running = sum(running, partial)
      section = sum(section, partial)
      outcomes.push(outcome)
    } else if row.kind is :subtotal | :running_total {
      outcomes.push(:subtotal(if row.kind is :subtotal { section } else { running }))
      section = zero
    } else {
      outcomes.push(:comment)
    }
  }

  is_readable = not outcomes.has(:partial(none))
  total = if is_readable { running else @stated.number() } else { none }
  Tally { outcomes, formula_rows, total: total?.rounded(precision.measured) }
}

fn sum(left: Number?, right: Number?) -> Number? {
  claim exact(result)
    == if left is some(a) and right is some(b) { a.exact().plus(b.exact()) } else { none }

  (try left).plus(try right)
}

fn measure(row: Row, in_force: read Formula?, precision: Precision) -> Outcome {
  claim result is :partial(_) | :unsolved(_)
  claim if row.has_malformed_formula() and in_force?.is_malformed == true {
    result is not :partial(some(_))
  }

  if row.kind is :lump(total) { return :partial(total.number()?.rounded(precision.measured)) }
  if row.kind is :unreadable or row.figures.has(:invalid) { return :partial(none) }

  figures = row.rounded_figures(precision)
  if in_force is some(taken) {
    value = taken.evaluate(figures, precision.partial) catch fault { return :unsolved(fault) }
    return :partial(value)
  }

  var product = Number.whole(1)
  for figure in figures {
    if figure is some(given) { product = product.times(given) }
  }

  :partial(product.rounded(precision.partial))
}

pub fn Row.rounded_figures(self, precision: Precision) -> List<Number?> {
  List.filled_by(@figures.size, at => {
    @figures[at].number()?.rounded(if at == 0 { precision.count } else { precision.dimension })
  })
}

// The terms of the claims.

// A row that can't be read leaves no total, even if the file states one.
pub spec fn exact_total(outcomes: [Outcome], stated: Figure, precision: Precision) -> Exact? {
  if any outcome in outcomes { outcome is :partial(none) } { return none }
  if exact_sum(outcomes, precision.partial) is some(total) {
    return total.rounded(precision.measured)
  }

  stated_total(stated, precision)
}

pub spec fn stated_total(stated: Figure, precision: Precision) -> Exact? {
  if stated is :given(total) { total.exact().rounded(precision.measured) } else { none }
}

// The sum of the rows' results, without the subtotals.
pub spec fn exact_sum(outcomes: [Outcome], places: Int) -> Exact? {
  last = outcomes.last() else return Exact { units: 0, places }
  before = try exact_sum(outcomes[..outcomes.size - 1], places)
  match last {
    :comment | :subtotal(_) => before
    :partial(result_of_row) => before.plus(try exact(result_of_row))
    :unsolved(_) => none
  }
}
