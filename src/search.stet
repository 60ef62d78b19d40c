// Searches one file for other files and for names, in every way that they could be in it.
import ./encoded
import ./escapes
import ./exact
import ./labels { Digest }
import ./references

// What can be searched for: a file's bytes, or an asset's name.
pub type Target = file(Digest) | name(Text)

pub fn Target.key(self) -> (Text, Text) {
  match self {
    :file(digest) => ("file", digest)
    :name(name) => ("name", name)
  }
}

// In base64, `skip` bytes come before the copy in the group of four digits that it starts in.
pub type Form = exact | base64(skip: Int) | reference

// A target, at its first offset in one form. If `is_escaped`, it only shows once the escapes from
// there on are undone.
pub data Finding { target: Target, form: Form, offset: Int, is_escaped: Bool = false }

// The targets of a search, with the bytes to look for.
pub type Wanted { digests: List<Digest> = [], files: List<List<u8>> = [], names: List<Text> = [] }

pub fn Wanted.new() -> Wanted { Wanted {} }

// An empty file is left out, or it would be found in every other.
pub fn Wanted.add_file(edit self, digest: Str, take bytes: List<u8>) {
  if bytes.is_empty() { return }
  @digests.push(digest)
  @files.push(bytes)
}

pub fn Wanted.add_name(edit self, name: Str) { @names.push(name) }

pub fn Wanted.find_in(self, bytes: [u8]) -> List<Finding> {
  var findings = List<Finding>()
  for i, found in exact.find_each(bytes, @files) {
    // A copy that fills the file is the file itself.
    if found is some(offset) and @files[i].size < bytes.size {
      findings.push(Finding { target: :file(@digests[i]), form: :exact, offset })
    }
  }

  as_written = @find_in_text(bytes)
  findings.extend(as_written)
  if escapes.undo(bytes) is some(plain) {
    for finding in @find_in_text(plain) {
      if as_written.any(known => known.target == finding.target) { continue }
      offset = escapes.original_offset(bytes, finding.offset)
      findings.push(Finding { ..finding, offset, is_escaped: true })
    }
  }

  findings
}

fn Wanted.find_in_text(self, text: [u8]) -> List<Finding> {
  var findings = List<Finding>()
  for i, found in encoded.find_each(text, @files) {
    if found is some(encoded.Spot { offset, skip }) {
      findings.push(Finding { target: :file(@digests[i]), form: :base64(skip), offset })
    }
  }

  for i, found in references.find_each(text, @names.map(name => copy name.bytes)) {
    if found is some(offset) {
      findings.push(Finding { target: :name(@names[i]), form: :reference, offset })
    }
  }

  findings
}
