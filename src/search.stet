// Searches one file for other files and for names, in every way that they could be in it.
import ./encoded
import ./escapes
import ./exact
import ./labels { Digest }
import ./references

// What can be searched for: a file's bytes, or an asset's name.
pub type Target = file(Digest) | name(Text)

pub fn Target.key(self) -> (Text, Text) {
  match self {
    :file(digest) => ("file", digest)
    :name(name) => ("name", name)
  }
}

// In base64, `skip` bytes come before the copy in the group of four digits that it starts in.
pub type Form = exact | base64(skip: Int) | reference

// A target, at its first offset in one form. If `is_escaped`, it only shows once the escapes from
// there on are undone.
pub data Finding { target: Target, form: Form, offset: Int, is_escaped: Bool = false }

// The targets of a search, with the bytes to look for.
pub type Wanted { digests: List<Digest> = [], files: List<List<u8>> = [], names: List<Text> = [] }
  claim @digests.size == @files.size

pub fn Wanted.new() -> Wanted { Wanted {} }

// An empty file is left out, or it would be found in every other.
pub fn Wanted.add_file(edit self, digest: Str, take bytes: List<u8>) {
  if bytes.is_empty() { return }
  @digests.push(digest)
  @files.push(bytes)
}

pub fn Wanted.add_name(edit self, name: Str) { @names.push(name) }

// Whether the bytes really have what the finding says, at its offset.
spec fn Wanted.is_true(self, bytes: [u8], finding: Finding) -> Bool {
  match (finding.target, finding.form) {
    (:file(digest), :exact) => any i in 0..@files.size {
      @digests[i] == digest and appears_at(bytes, @files[i], finding.offset)
    }
    (:file(digest), :base64(skip)) => any i in 0..@files.size {
      @digests[i] == digest and encoded.is_copy_at(bytes, @files[i], finding.offset, skip)
    }
    (:name(name), :reference) => references.is_reference_at(bytes, name.bytes, finding.offset)
    else => false
  }
}

// Whether the findings have each file that's in the text as base64, and each name that it refers
// to.
spec fn Wanted.covers_text(self, text: [u8], findings: [Finding]) -> Bool {
  (every i in 0..@files.size {
    encoded.has_no_copy(text, @files[i]) or has_file(findings, @digests[i])
  })
    and (every name in @names {
      has_name(findings, name)
        or every at: Int { not references.is_reference_at(text, name.bytes, at) }
    })
}

spec fn has_file(findings: [Finding], digest: Text) -> Bool {
  any finding in findings { finding.target is :file(found) and found == digest }
}

spec fn has_name(findings: [Finding], name: Text) -> Bool {
  any finding in findings { finding.target is :name(found) and found == name }
}

pub fn Wanted.find_in(self, bytes: [u8]) -> List<Finding> {
  claim every finding in result { finding.is_escaped or @is_true(bytes, finding) }
  claim @covers_text(bytes, result)
  claim every i in 0..@files.size {
    if @files[i].size < bytes.size and bytes.contains(@files[i]) { has_file(result, @digests[i]) }
  }

  as_written = @find_in_text(bytes)
  @find_exact(bytes) + as_written + @find_escaped(bytes, as_written)
}

fn Wanted.find_exact(self, bytes: [u8]) -> List<Finding> {
  claim every finding in result { @is_true(bytes, finding) }
  claim every i in 0..@files.size {
    if @files[i].size < bytes.size and bytes.contains(@files[i]) { has_file(result, @digests[i]) }
  }

  var findings = List<Finding>()
  for i, found in exact.find_each(bytes, @files) {
    // A copy that fills the file is the file itself.
    if found is some(offset) and @files[i].size < bytes.size {
      findings.push(Finding { target: :file(@digests[i]), form: :exact, offset })
    }
  }

  findings
}

fn Wanted.find_in_text(self, text: [u8]) -> List<Finding> {
  claim every finding in result { @is_true(text, finding) }
  claim @covers_text(text, result)

  var findings = List<Finding>()
  for i, found in encoded.find_each(text, @files) {
    if found is some(encoded.Spot { offset, skip }) {
      findings.push(Finding { target: :file(@digests[i]), form: :base64(skip), offset })
    }
  }

  for i, found in references.find_each(text, @names.map(name => copy name.bytes)) {
    if found is some(offset) {
      findings.push(Finding { target: :name(@names[i]), form: :reference, offset })
    }
  }

  findings
}

// Returns what only shows once the escapes are undone.
fn Wanted.find_escaped(self, bytes: [u8], as_written: [Finding]) -> List<Finding> {
  claim every finding in result { finding.is_escaped }

  plain = escapes.undo(bytes) else return []
  @find_in_text(plain)
    .filter(finding => not as_written.any(known => known.target == finding.target))
    .map(finding => {
      Finding {
        ..finding,
        offset: escapes.original_offset(bytes, finding.offset),
        is_escaped: true,
      }
    })
}
