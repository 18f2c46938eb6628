// A list of findings, as it's sent.
import json { Json }
import ./findings { Finding, Kind }
import ./references { Reference, cites, is_on_page }
import ./sentences

pub data Entry is Json {
  sentence: Text,
  kind: Kind,
  claim_id: Int,
  point_ids: List<Int>,
  references: List<Reference>,
}

pub type Report {
  pub readonly opening: Text,
  pub readonly count: Int,
  pub readonly findings: List<Entry>,
}
  claim @count == @findings.size
  claim @opening.starts_with("{@findings.size} finding")
  claim not @opening.has('\n') and every entry in @findings { not entry.sentence.has('\n') }

pub Report is Json

// `topic` ends the opening sentence, as in "on the gaps in the evidence".
pub fn Report.new(topic: Str, found: [Finding]) -> Report {
  proved require not topic.has('\n')
  claim result.count == found.size
  claim every at, finding in found { result.findings[at].sentence == sentences.of(finding) }
  claim every at, finding in found { is_entry_for(finding, result.findings[at]) }

  count = found.size
  verb = if count == 1 { " follows" } else { "s follow" }
  Report { opening: "{count} finding{verb} {topic}.", count, findings: found.map(entry) }
}

// The entry has the finding's claim, and each page that it cites and no other.
spec fn is_entry_for(finding: Finding, said: Entry) -> Bool {
  said.claim_id == finding.about.id and every document_id: Int, page: Int {
    cites(said.references, document_id, page) == is_on_page(finding.cited, document_id, page)
  }
}

fn entry(finding: Finding) -> Entry {
  claim is_entry_for(finding, result)

  Entry {
    sentence: sentences.of(finding),
    kind: finding.fact.kind(),
    claim_id: finding.about.id,
    point_ids: finding.fact.points().map(point => point.id),
    references: references.to(finding.cited),
  }
}

// Each sentence has a line, since that's the unit that a screen reader steps by.
pub fn Report.lines(self) -> Text {
  claim result.starts_with(@opening)

  // Exactly as many lines follow as the opening says, and each is a finding's sentence.
  claim result.parts('\n') == [@opening] + @findings.map(entry => entry.sentence) + [""]
  claim result.ends_with("\n") and result.bytes.count(byte => byte == '\n') == 1 + @count

  proof parts_join(@opening, '\n', "")
  var text = "{@opening}\n"
  for done, finding in @findings {
    invariant text.starts_with(@opening) and text.ends_with("\n")
    invariant text.bytes.count(byte => byte == '\n') == 1 + done
    invariant text.parts('\n') == [@opening] + @findings[..done].map(entry => entry.sentence) + [""]

    proof parts_join(text.bytes[..text.size - 1], '\n', "")
    proof parts_join(text.bytes[..text.size - 1], '\n', finding.sentence + "\n")
    proof parts_join(finding.sentence, '\n', "")
    text.add("{finding.sentence}\n")
  }

  text
}

expect Report("on this", []).lines() == "0 findings follow on this.\n"
