// What a granted motion does to the rest of its case.
import keys
import server/scenarios { kill, start }
import ./helpers { heard, test_keys, with_server }
import ./retaliation {
  carl_webb, deposition_page_22, dina_shah, gaps_at_the_start, hearsay, manager_knew,
  she_complained,
}

with scenarios, Keys, keys.KeyChecks = test_keys()

test "a motion excludes what it covers, even if that's entered later, for as long as it's granted" {
  with_server(() => {
    (lawyer, paralegal) = retaliation.open()
    id = lawyer.add_motion("Hearsay", "pending", hearsay)
    expect heard(lawyer, "/gaps") == gaps_at_the_start

    lawyer.put_motion(id, "Hearsay", "granted", hearsay)
    gaps: List<Text> = [
      "3 findings follow on the gaps in the evidence.",
      `In "Retaliation", the point "She complained" has only 1 of the 2 sources wanted, from Dina Shah at page 1 of Exhibit 12.`,
      `The claim "Retaliation" depends on one witness, Dina Shah, for the point "She complained", at page 1 of Exhibit 12.`,
      `In "Retaliation", the point "Her manager knew" is contradicted by Carl Webb at page 40 of Webb deposition.`,
    ]
    expect heard(lawyer, "/gaps") == gaps
    expect lawyer.exclusions("/points/{she_complained}/links") == [true, true, false]

    paralegal.link(she_complained, paralegal.add_passage(1, 1, 18))
    kill()
    start([])
    expect heard(lawyer, "/gaps") == gaps

    lawyer.put_motion(id, "Hearsay", "denied", hearsay)
    expect heard(lawyer, "/gaps") == gaps_at_the_start
    expect lawyer.exclusions("/points/{she_complained}/links") == [false, false, false, false]
  })
}

test "a witness who is barred neither supports nor contradicts a point" {
  with_server(() => {
    (lawyer, _) = retaliation.open()
    _ = lawyer.add_motion("Bias", "granted", "{carl_webb},{dina_shah},{deposition_page_22}")
    expect lawyer.exclusions("/documents") == [false, false, false, false]
    expect lawyer.exclusions("/points/{manager_knew}/links") == [true, true, true]
    expect heard(lawyer, "/gaps") == [
      "3 findings follow on the gaps in the evidence.",
      `In "Retaliation", the point "Her manager knew" has no support, because its evidence at page 22 of Ortiz deposition, and page 1 of Exhibit 12 is excluded.`,
      `In "Retaliation", the point "She complained" has only 1 of the 2 sources wanted, from Ana Ortiz at pages 14 to 16 of Ortiz deposition, and page 2 of Ortiz declaration.`,
      `The claim "Retaliation" depends on one witness, Ana Ortiz, for the point "She complained", at pages 14 to 16 of Ortiz deposition, and page 2 of Ortiz declaration.`,
    ]
  })
}

type Reversal = readmit | deny | delete

test "a passage that's excluded three times over counts again only when all three are undone" {
  var order = Reversal.all.map(step => step)
  order.swap(0, each(0..3))
  order.swap(1, each(1..3))
  with_server(() => {
    (lawyer, _) = retaliation.open()
    lawyer.exclude(3)
    bias = lawyer.add_motion("Bias", "granted", dina_shah)
    forgery = lawyer.add_motion("Forgery", "granted", `{"document_id":3,"first_page":1}`)
    gaps = heard(lawyer, "/gaps")
    for step in order {
      expect lawyer.exclusions("/points/{she_complained}/links") == [false, false, true]
      expect heard(lawyer, "/gaps") == gaps
      match step {
        :readmit => expect lawyer.delete("/documents/3/exclusion").status() == 200
        :deny => lawyer.put_motion(bias, "Bias", "denied", dina_shah)
        :delete => expect lawyer.delete("/motions/{forgery}").status() == 204
      }
    }

    expect heard(lawyer, "/gaps") == gaps_at_the_start
  })
}
