// The words of a finding. They have no symbols or abbreviations for a voice to stumble over.
import ./english
import ./evidence { Link, Named }
import ./findings { Finding, Reliance, Tally }
import ./names
import ./references

pub fn of(finding: Finding) -> Text {
  claim result.ends_with(".") and not result.has('\n')

  // It reads out the references of whatever it cites.
  claim finding.cited.is_empty()
    or finding.fact is :no_points
    or result.contains(references.spoken(references.to(finding.cited)))

  about = quoted(finding.about)
  pages = references.spoken(references.to(finding.cited))
  words = match finding.fact {
    :no_points => "The claim {about} lists no points to prove, so it has no evidence"
    :unsupported(point) if finding.cited.is_empty() =>
      "{in_claim(finding, point)} has no support in any document"
    :unsupported(point) =>
      "{in_claim(finding, point)} has no support, because its evidence at {pages} is excluded"
    :too_few_sources(tally) => "{in_claim(finding, tally.point)} has {shortfall(tally)}, from {witnesses(finding.cited)} at {pages}"
    :enough_sources(tally) => "{in_claim(finding, tally.point)} has enough support, from {witnesses(finding.cited)} at {pages}"
    :one_witness(reliance) => "The claim {about} depends on {only_source(reliance)}, at {pages}"
    :contradicted(point) =>
      "{in_claim(finding, point)} is contradicted by {witnesses(finding.cited)} at {pages}"
    :would_fail => "The claim {about} would fail without {pages}"
    :would_be_unsupported(point) =>
      "{in_claim(finding, point)} would have no support without {pages}"
    :would_have_too_few_sources(tally) =>
      "{in_claim(finding, tally.point)} would have {shortfall(tally)} without {pages}"
    :would_depend_on_one_witness(reliance) =>
      "The claim {about} would depend on {only_source(reliance)}, at {pages}"
  }

  words + "."
}

pub fn quoted(subject: Named) -> Text {
  claim not result.has('\n')

  "\"{names.inside_sentence(subject.name)}\""
}

fn in_claim(finding: Finding, point: Named) -> Text {
  claim not result.has('\n')

  "In {quoted(finding.about)}, the point {quoted(point)}"
}

fn shortfall(tally: Tally) -> Text { "only {tally.found} of the {tally.wanted} sources wanted" }

fn only_source(reliance: Reliance) -> Text {
  claim not result.has('\n')

  noun = if reliance.points.size == 1 { "point" } else { "points" }
  witness = names.inside_sentence(reliance.witness.name)
  "one witness, {witness}, for the {noun} {english.list(reliance.points.map(quoted))}"
}

// Names each witness once.
fn witnesses(links: [Link]) -> Text {
  claim not result.has('\n')

  distinct_witnesses = Set.of(links.map(link => link.witness))
  english.list(distinct_witnesses.map(witness => copy names.inside_sentence(witness.name)))
}
