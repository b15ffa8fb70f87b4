// Follows each suggestion in the report as a clerk would, and checks what comes of it.
import ./corrections { Field }
import ./factory { Draw, Factory, Paper }
import ./input
import ./model
import ./payday { Payday }
import ./report

fn corrected(paper: Paper, field: Field, value: Str) -> Paper {
  var mended = paper
  match field {
    :bundle => mended.job.bundle = value
    :step => mended.job.step = value
    :repair => mended.job.repair = value
    :pieces => mended.pieces = value.to_int() else panic("a count is a number")
  }

  mended
}

// A suggestion, as a clerk reads it in the report.
data Advice { rows: List<Int>, field: Field, values: List<Text>, would_fill: Bool }

fn read_advice(line: Str) -> Advice? {
  (rows, rest) = (try line.cut_text(" (row").1).cut_text("), ")
  (change, effect) = (try rest).cut_text(" would ")
  (field, values) = change.cut(' ')
  Advice {
    rows: rows.replace(",", "").words().filter_map(word => word.to_int()),
    field: Field.from_name(field) else panic("a suggestion names a field"),
    values: (try values).split_text(" or ").map(value => Text(value)),
    would_fill: (try effect).starts_with("fill "),
  }
}

// Makes each suggested correction in just the rows that the report names.
fn expect_sound_advice(factory: Factory) {
  before = Payday.of(factory.files())
  for advice in report.full(before).lines().filter_map(line => read_advice(line)) {
    for value in advice.values {
      var papers = copy factory.papers
      for row in advice.rows {
        papers[row - 2] = corrected(papers[row - 2], advice.field, value)
      }

      paper = papers[advice.rows[0] - 2]
      if factory.papers.any(
        other => other.settle == "cancel" and model.is_same_paper(other, paper)
      ) {
        expect not advice.would_fill
        continue
      }

      mended = Factory { ..factory, papers }.runnable().files()
      after = Payday.of(mended)
      work = input.read_tickets(mended.tickets)[advice.rows[0] - 2].work()
      expect after.pools[work].held() == 0
      expect after.lines.size == before.lines.size - if advice.would_fill { 0 } else { 1 }
      expect advice.would_fill
        == (after.pools[work].claimed() > (before.pools.get(work)?.claimed() else 0))
    }
  }
}

test "a suggestion that's followed does what it says, and makes no dispute or extra ticket" (
  draw: Draw,
) {
  expect_sound_advice(draw.factory())
}

test "suggestions do what they say where tickets share their numbers" {
  for seed in 0..1000 { expect_sound_advice(factory.with_shared_numbers(seed)) }
}
