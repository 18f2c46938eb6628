import unicode
import ./evidence { Point }
import ./samples { breach, contradicts, excluded, point, supports }

fn gaps(points: List<Point>) -> List<Text> { findings.gaps(breach(points)).map(of) }

expect gaps([]) == [`The claim "Breach" lists no points to prove, so it has no evidence.`]
expect gaps([point("Late", 2, [supports(:lee, 1, 1), supports(:cho, 1, 2)])]).is_empty()

test "an unsupported point cites the evidence that it lost to an exclusion" {
  expect gaps([point("It was late.", 1, []), point("Signed", 1, [excluded(supports(:lee, 3, 7))])])
    == [
      `In "Breach", the point "It was late" has no support in any document.`,
      `In "Breach", the point "Signed" has no support, because its evidence at page 7 of Exhibit 3 is excluded.`,
    ]
}

test "a point with too few sources names each once, and cites only what still supports it" {
  late = point("Late", 3, [
    supports(:lee, 1, 1),
    supports(:roe, 1, 5),
    supports(:lee, 2, 8),
    excluded(supports(:cho, 3, 1)),
  ])
  expect gaps([late]) == [
    `In "Breach", the point "Late" has only 2 of the 3 sources wanted, from Ann Lee and Dr. Roe `
      + `at pages 1 and 5 of Exhibit 1, and page 8 of Exhibit 2.`,
  ]
}

test "a claim depends on each witness who is the only source for one of its points" {
  expect gaps([
    point("Signed", 1, [supports(:lee, 1, 1), supports(:lee, 2, 3)]),
    point("Paid", 1, [supports(:cho, 3, 2), excluded(supports(:roe, 4, 1))]),
    point("Late", 1, [supports(:lee, 1, 2)]),
    point("Damaged", 1, [supports(:lee, 1, 9), supports(:roe, 5, 1)]),
  ])
    == [
      `The claim "Breach" depends on one witness, Ann Lee, for the points "Signed" and "Late", `
        + `at pages 1 to 2 of Exhibit 1, and page 3 of Exhibit 2.`,
      `The claim "Breach" depends on one witness, Min Cho, for the point "Paid", at page 2 of Exhibit 3.`,
    ]
}

test "each witness who contradicts a point is reported, unless that evidence is excluded" {
  late = point("Late", 2, [
    supports(:lee, 1, 1),
    supports(:cho, 2, 1),
    contradicts(:lee, 3, 4),
    contradicts(:roe, 3, 6),
    contradicts(:lee, 3, 9),
    excluded(contradicts(:cho, 4, 1)),
  ])
  expect gaps([late]) == [
    `In "Breach", the point "Late" is contradicted by Ann Lee at pages 4 and 9 of Exhibit 3.`,
    `In "Breach", the point "Late" is contradicted by Dr. Roe at page 6 of Exhibit 3.`,
  ]
}

test "a full stop isn't read out because something invisible follows it" {
  expect gaps([point("It was late.\u{200b}", 1, [])])
    == [`In "Breach", the point "It was late" has no support in any document.`]
}

test "a finding is the same whatever closing punctuation and invisible characters end its names" {
  expected = gaps([point("Late", 1, [])])
  for code in 0..0x110000 {
    c = Char.of(u32(code)) else continue
    if c.is_unsafe_to_print() or not (unicode.is_default_ignorable(c) or c.is_space()) { continue }
    for mark in ".,!?;:".chars {
      expect gaps([point("Late{mark}{c}{mark}{c}", 1, [])]) == expected
    }
  }
}
