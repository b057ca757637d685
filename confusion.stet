// A table of how often each class got each decision.

part of discriminant

// An example's true label, and what was decided for it.
pub data Judgment<Label: Key + Copy + Owned> { actual: Label, decision: Decision<Label> }

pub type Confusion<Label: Key + Copy + Owned> {
  // One for each example, in the same order.
  pub readonly judgments: List<Judgment<Label>>,
  // The actual labels, in the order in which the examples first showed them.
  pub readonly rows: List<Label>,
  // The decision for each of those labels, and then `unfamiliar`.
  pub readonly columns: List<Decision<Label>>,
  // By row, and then by column.
  pub readonly counts: List<List<Int>>,
}
  claim @counts.sum(row => row.sum()) == @judgments.size
  claim is_tally(@counts, @rows, @columns, @judgments)
  claim every each in @judgments { @rows.has(each.actual) and @columns.has(each.decision) }

// Each cell counts the judgments that have its row's label and its column's decision.
spec fn is_tally<Label: Key + Copy + Owned>(
  counts: [List<Int>],
  rows: [Label],
  columns: [Decision<Label>],
  judgments: [Judgment<Label>],
) -> Bool {
  counts.size == rows.size and every row, actual in rows {
    counts[row].size == columns.size and every column, decision in columns {
      counts[row][column]
        == judgments.count(each => each.actual == actual and each.decision == decision)
    }
  }
}

fn Confusion.new(take judgments: List<Judgment<Label>>) -> Confusion<Label> {
  claim result.judgments == old judgments

  rows = Set.of(judgments.map(judgment => judgment.actual)).keys()
  var columns = List<Decision<Label>>()
  for label in rows { columns.push(:label(label)) }
  columns.push(:unfamiliar)

  counts = tally(rows, columns, judgments)
  Confusion { judgments, rows, columns, counts }
}

fn tally<Label: Key + Copy + Owned>(
  rows: [Label],
  columns: [Decision<Label>],
  judgments: [Judgment<Label>],
) -> List<List<Int>> {
  proved require every b in 0..rows.size {
    every a in 0..b { rows[a] != rows[b] }
  }

  proved require every b in 0..columns.size {
    every a in 0..b { columns[a] != columns[b] }
  }

  claim result.sum(row => row.sum()) == judgments.size
  claim is_tally(result, rows, columns, judgments)
  claim every each in judgments { rows.has(each.actual) and columns.has(each.decision) }

  var counts = List.filled(rows.size, List.filled(columns.size, 0))
  for at, judgment in judgments {
    invariant is_tally(counts, rows, columns, judgments[..at])

    row = rows.find(judgment.actual) else panic("every label has a row")
    column = columns.find(judgment.decision) else panic("every decision has a column")
    counts[row][column] += 1
  }

  counts
}

// Returns 0 for a label that no example has.
pub fn Confusion.count(self, actual: Label, decision: Decision<Label>) -> Int {
  claim result == @judgments.count(each => each.actual == actual and each.decision == decision)

  row = @rows.find(actual) else return 0
  column = @columns.find(decision) else return 0
  @counts[row][column]
}

// Returns the fraction of the examples that got their own label.
pub fn Confusion.accuracy(self) -> F64 {
  // An example that was wrongly labeled or unfamiliar is never counted as right.
  spec wrong = @judgments.count(each => each.decision is :label(label) and label != each.actual)
  spec unfamiliar = @judgments.count(each => each.decision is :unfamiliar)

  claim identical(result, F64(@judgments.size - wrong - unfamiliar) / F64(@judgments.size))

  F64(@judgments.count(each => each.decision == :label(each.actual))) / F64(@judgments.size)
}

// Lays the table out as text. Each line is an actual class, and each column is a decision.
pub fn Confusion.format(self, name: fn(Label) -> Text) -> Text {
  names = @rows.map(name)
  var lines: List<List<Text>> = [line_of("", names + ["unfamiliar"])]
  for at, row in @counts { lines.push(line_of(names[at], row.map(count => "{count}"))) }

  var alignments = List.filled(1 + @columns.size, unicode.Align.right)
  alignments[0] = :left
  unicode.format_table(lines, alignments)
}

fn line_of(heading: Str, take cells: List<Text>) -> List<Text> {
  cells.insert(0, heading)
  cells
}
