import ./fixtures { need, request }
import ./memory { Zone }

const controller = Controller { size_limit: 8, forbidden: [Zone { first: 4, last: 4, reason: "" }] }
const flow = need(0, 2, :ms500)
const level = need(2, 3, :s1)

fn secured(proposed: [Request]) -> List<Request> { secure(proposed, [flow, level], controller) }

test "a good proposal is kept as it is" {
  expect secured([request(0, 3, :ms500)]) == [request(0, 3, :ms500)]
}

test "a request that crosses a forbidden word, splits a value or is too long is replaced" {
  one_each = [request(0, 2, :ms500), request(2, 3, :s1)]
  expect secured([request(0, 5, :ms500)]) == one_each
  expect secured([request(1, 3, :ms500)]) == one_each
  expect secured([request(5, 14, :ms500)]) == one_each
}

test "a request that ends past its values is replaced, since it may split another screen's" {
  expect secured([request(0, 4, :ms500)]) == [request(0, 2, :ms500), request(2, 3, :s1)]
}

test "a value whose request is too slow gets a faster one" {
  expect secured([request(0, 3, :s1)]) == [request(0, 3, :s1), request(0, 2, :ms500)]
}
