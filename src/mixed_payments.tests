import ./factory { Draw, Factory }
import ./input { Files }
import ./model
import ./payday { Payday }

// The run has to stop at just the model's rows, if there are any.
pub fn expect_stops_as_modeled(files: Files, factory: Factory) {
  var messages = List<Text>()
  _ = Payday.of(files) catch e { messages = e.messages }
  expect messages == model.to_settle_first(factory).map(entry => {
    "row {entry.row}: it was paid to {entry.paper.paid_to else ""}, so settle has to be yes first"
  })
}

test "a payday stops at just the rows that have to be settled first" (draw: Draw) {
  factory = draw.unchecked_factory()
  expect_stops_as_modeled(factory.files(), factory)
}
