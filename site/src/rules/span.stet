// Houses, ponds, lanes and cellars are all runs of columns that have something in common.
import ./rulebook
import ./valley { column_count }

// The columns from `from` up to, but not including, `to`.
pub data Span { from: Int, to: Int }

pub fn Span.width(self) -> Int { @to - @from }
pub fn Span.has(self, column: Int) -> Bool { @from <= column < @to }

// Whether this is one or more of the valley's columns.
pub fn Span.is_in_valley(self) -> Bool {
  claim result == rulebook.is_in_valley(self)

  0 <= @from < @to <= column_count
}

pub fn Span.overlaps(self, other: Span) -> Bool {
  claim result == any column in @from..@to { other.from <= column < other.to }

  first_shared = max(@from, other.from)
  @has(first_shared) and other.has(first_shared)
}

// The longest runs of equal marks, from west to east. A column with no mark is in no run.
pub fn runs(marks: [Int?]) -> List<Span> {
  claim every span in result { is_run(marks, span) }
  claim every span: Span {
    if is_run(marks, span) { result.has(span) }
  }

  claim is_west_to_east(result)
  claim every column, mark in marks {
    mark is none or any span in result { span.has(column) }
  }

  var spans = List<Span>(), from = 0
  while from < marks.size {
    invariant from == 0 or from == marks.size or marks[from - 1] != marks[from]

    to = end_of_run(marks, from)
    if marks[from] is not none { spans.push(Span { from, to }) }
    from = to
  }

  spans
}

fn end_of_run(marks: [Int?], from: Int) -> Int {
  require 0 <= from < marks.size
  claim from < result <= marks.size and (result == marks.size or marks[result] != marks[from])
  claim every column in from..result { marks[column] == marks[from] }

  for column in from..marks.size {
    if marks[column] != marks[from] { return column }
  }

  marks.size
}

pub spec fn is_run(marks: [Int?], span: Span) -> Bool {
  0 <= span.from < span.to <= marks.size
    and marks[span.from] is not none
    and (every column in span.from..span.to { marks[column] == marks[span.from] })
    and (span.from == 0 or marks[span.from - 1] != marks[span.from])
    and (span.to == marks.size or marks[span.to] != marks[span.from])
}

pub spec fn is_west_to_east(spans: [Span]) -> Bool {
  every later, span in spans {
    every earlier in 0..later { spans[earlier].to <= span.from }
  }
}

expect runs([]).is_empty()

expect runs([some(7), some(7), some(6), none, none, some(6)])
  == [Span { from: 0, to: 2 }, Span { from: 2, to: 3 }, Span { from: 5, to: 6 }]
