// Collects the mistakes in a tariff, and reports each as a problem at its line and column.
part of tariff

pub data Problem { line: Int, column: Int, message: Text }

// The problems are in the order of the file.
pub data Rejected { problems: List<Problem> }

// Collects mistakes, so that one run reports them all. A method that returns none has noted why.
type Checker { lines: scan.LineIndex, mistakes: List<Mistake> = [] }

fn Checker.note(edit self, at: Size, take message: Text) { @mistakes.push(Mistake { at, message }) }

fn Checker.note_repeat(edit self, what: Str, at: Size, first_at: Size) {
  @note(at, "{what} is already defined on line {@lines.line_at(first_at)}")
}

fn Checker.note_missing(edit self, what: Str, example: Str) {
  @note(0, "the tariff has no {what}: add a line such as '{example}'")
}

fn Checker.rejection(self) -> Rejected {
  claim result.problems.size == @mistakes.size
  claim every mistake in @mistakes { result.reports(@lines.position(mistake.at)) }

  problems = @mistakes.sorted_by(mistake => mistake.at).map(mistake => {
    position = @lines.position(mistake.at)
    Problem { line: position.line, column: position.column, message: mistake.message }
  })

  Rejected { problems }
}
