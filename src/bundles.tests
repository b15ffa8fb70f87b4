import ./tickets { Pieces }

fn bundle_of_20(final_count: Pieces? = none) -> Bundle {
  Bundle.new("101", 20, [("10", 1), ("20", 1), ("30", 1)], final_count)
}

fn reached_each(bundle: Bundle) -> List<Int> { List.filled_by(4, at => Int(bundle.reached(at))) }

test "a reject comes off the later steps only" {
  var bundle = bundle_of_20()
  expect bundle.reject(bundle.position("20"), 2)
  expect reached_each(bundle) == [20, 20, 18, 18]
  expect bundle.reject(bundle.position("30"), 1)
  expect reached_each(bundle) == [20, 20, 18, 17]
}

test "a piece that's rejected at cutting reaches no step" {
  var bundle = bundle_of_20()
  expect bundle.reject(none, 3)
  expect reached_each(bundle) == [17, 17, 17, 17]
}

test "a bundle can't lose more pieces than it has" {
  var bundle = bundle_of_20()
  expect bundle.reject(2, 15)
  expect not bundle.reject(0, 6)
  expect bundle.reject(0, 5)
  expect reached_each(bundle) == [20, 15, 15, 0]
}

test "a short final count changes no step" {
  expect reached_each(bundle_of_20(final_count: 11)) == [20, 20, 20, 20]
}
