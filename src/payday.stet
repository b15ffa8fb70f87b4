// Everything that's worked out from the files, which each kind of output then shows a part of.
import ./earnings { Line }
import ./input { Files }
import ./pools { Pool }
import ./reconcile
import ./records { Records }
import ./repeats { Repeat }
import ./tickets { Work }

pub data Payday {
  records: Records,
  pools: Map<Work, Pool>,
  lines: List<Line>,
  repeats: List<Repeat>,
}

pub fn Payday.of(files: Files) -> Payday {
  records = input.read_records(files)
  entries = repeats.separate(input.read_tickets(files.tickets))
  pools = reconcile.settle(records, entries.counted)
  lines = earnings.lines_of(records, pools)
  Payday { records, pools, lines, repeats: entries.repeats }
}
