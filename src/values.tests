import ./samples { scalar }

const nan = F64.nan()
const infinity = F64.infinity()

test "a difference of just the tolerance is allowed" {
  expect not disagree([1.0, 1.5], 0.5) and disagree([1.0, 1.5], 0.499)
  expect not disagree([0.0, -0.0], 0.0)
}

test "two copies can disagree though each is near the first" {
  expect disagree([1.0, 0.6, 1.4], 0.5)
}

test "NaN and infinity agree only with themselves" {
  expect not disagree([nan, nan], 0.0) and not disagree([infinity, infinity], 0.0)
  expect disagree([nan, 1.0], 1e300) and disagree([1.0, 1.0, nan], 1e300)
  expect disagree([infinity, 1.0], 1e300) and disagree([infinity, -infinity], 1e300)
}

test "every component of every field is compared, each with its own tolerance" {
  velocity = Field { ..scalar("U", []), components: [[0.0; 6], [0.0, 0.0, 0.0, 0.0, 0.0, 2.0]] }
  fields = [scalar("p", [0.0, 9.0, 0.0, 0.5, 0.0, 0.0]), velocity]
  originals: List<Size> = [1, 1, 2, 2, 4, 4]
  expect disagreements(fields, originals, Tolerances { usual: 1.0 }) == [[1, 0], [4, 5]]
  expect disagreements(fields, originals, Tolerances {
    usual: 1.0,
    by_field: Map.of_pairs([("p", 9.0)]),
  }) == [[4, 5]]
}
