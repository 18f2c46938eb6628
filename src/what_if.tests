import ./samples { breach, contradicts, excluded, point, supports }
import ./sentences

fn without_exhibit_1(points: List<Point>) -> List<Text> {
  losses(breach(points), Coverage([:document(1)])).map(sentences.of)
}

test "a claim fails with the points that would fall short" {
  expect without_exhibit_1([
    point("Signed", 1, [supports(:lee, 1, 2)]),
    point("Late", 2, [supports(:lee, 1, 7), supports(:cho, 2, 3)]),
    point("Paid", 1, [supports(:lee, 1, 9), supports(:cho, 2, 1), supports(:roe, 2, 1)]),
  ])
    == [
      `The claim "Breach" would fail without pages 2 and 7 of Exhibit 1.`,
      `In "Breach", the point "Signed" would have no support without page 2 of Exhibit 1.`,
      `In "Breach", the point "Late" would have only 1 of the 2 sources wanted without page 7 of Exhibit 1.`,
      `The claim "Breach" would depend on one witness, Min Cho, for the point "Late", at page 3 of Exhibit 2.`,
    ]
}

test "nothing fails if each witness says the same elsewhere, or the document gave no support" {
  expect without_exhibit_1([point("Late", 1, [supports(:lee, 1, 2), supports(:lee, 2, 1)])])
    .is_empty()
  expect without_exhibit_1([point("Late", 1, [contradicts(:lee, 1, 2)])]).is_empty()
  expect without_exhibit_1([point("Late", 1, [excluded(supports(:lee, 1, 2))])]).is_empty()
  expect without_exhibit_1([]).is_empty()
}

test "a claim that's already short isn't said to fail, but its further losses are reported" {
  expect without_exhibit_1([
    point("Late", 2, [supports(:lee, 1, 2), excluded(supports(:lee, 2, 1))]),
  ]) == [`In "Breach", the point "Late" would have no support without page 2 of Exhibit 1.`]
}

test "a point that would keep the one source it needs is still reported as resting on them" {
  expect without_exhibit_1([point("Late", 1, [supports(:lee, 1, 2), supports(:cho, 2, 3)])]) == [
    `The claim "Breach" would depend on one witness, Min Cho, for the point "Late", at page 3 of Exhibit 2.`,
  ]
}

test "two documents that repeat a witness are each safe to lose, but not together" {
  repeated = breach([point("Late", 1, [supports(:lee, 1, 2), supports(:lee, 2, 1)])])
  expect losses(repeated, Coverage([:document(each(1, 2))])).is_empty()
  expect losses(repeated, Coverage([:document(1), :document(2)])).map(sentences.of) == [
    `The claim "Breach" would fail without page 2 of Exhibit 1, and page 1 of Exhibit 2.`,
    `In "Breach", the point "Late" would have no support without page 2 of Exhibit 1, and page 1 of Exhibit 2.`,
  ]
}
