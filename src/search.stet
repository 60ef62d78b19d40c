// Searches one file for other files and for names, in every way that they could be in it.
import ./encoded
import ./escapes
import ./exact
import ./labels { Digest }
import ./references

// What can be searched for: a file's bytes, or an asset's name.
pub type Target = file(Digest) | name(Text)

pub fn Target.key(self) -> (Text, Text) {
  match self {
    :file(digest) => ("file", digest)
    :name(name) => ("name", name)
  }
}

// In base64, `skip` bytes come before the copy in the group of four digits that it starts in.
pub type Form = exact | base64(skip: Int) | reference

// A target, at its first offset in one form. If `is_escaped`, it only shows once the escapes from
// there on are undone. If it's in an archive's entry, `inside` is that entry's.
pub data Finding {
  target: Target,
  form: Form,
  offset: Int,
  is_escaped: Bool = false,
  inside: List<Int> = [],
}

// Whether the bytes really have what the finding says, at its offset. `inner` is the bytes of its
// target, if that's a file.
pub spec fn Finding.is_true(self, bytes: [u8], inner: [u8]) -> Bool {
  if @form is :exact and inner.size >= bytes.size { return false }
  if not @is_escaped { return @is_at(bytes, inner, @offset) }

  // A reader undoes the escapes from the offset on, which gives the end of the unescaped text.
  (plain, rest) = (escapes.unescaped(bytes), escapes.unescaped_from(bytes, @offset))
  at = plain.size - rest.size
  0 <= at < plain.size
    and plain[at..] == rest
    and not escapes.mid_escape(bytes)[at]
    and @is_at(plain, inner, at)
}

spec fn Finding.is_at(self, text: [u8], inner: [u8], at: Int) -> Bool {
  match (@target, @form) {
    (:file(_), :exact) => inner.size > 0 and appears_at(text, inner, at)
    (:file(_), :base64(skip)) => inner.size > 0 and encoded.is_copy_at(text, inner, at, skip)
    (:name(name), :reference) => references.is_reference_at(text, name.bytes, at)
    else => false
  }
}

// Whether the bytes have a copy of another file: exact or in base64, and behind escapes or not.
pub spec fn has_copy(bytes: [u8], inner: [u8]) -> Bool {
  inner.size > 0
    and ((inner.size < bytes.size and (bytes.contains(inner) or has_escaped_copy(bytes, inner)))
      or not encoded.has_no_copy(bytes, inner)
      or not encoded.has_no_copy(escapes.unescaped(bytes), inner))
}

spec fn has_escaped_copy(bytes: [u8], inner: [u8]) -> Bool {
  plain = escapes.unescaped(bytes)
  any at in 0..plain.size {
    appears_at(plain, inner, at) and not escapes.mid_escape(bytes)[at]
  }
}

pub proof fn a_copy_is_smaller(bytes: [u8], inner: [u8]) {
  claim if has_copy(bytes, inner) { inner.size < bytes.size }
}

// Whether the bytes refer to the name, as they're written or behind escapes.
pub spec fn has_reference(bytes: [u8], name: Text) -> Bool {
  mentions(bytes, name) or mentions(escapes.unescaped(bytes), name)
}

spec fn mentions(text: [u8], name: Text) -> Bool {
  any at: Int { references.is_reference_at(text, name.bytes, at) }
}

pub spec fn has_target(findings: [Finding], target: Target) -> Bool {
  any finding in findings { finding.target == target }
}

// The targets of a search, with the bytes to look for.
pub type Wanted {
  pub readonly digests: List<Digest> = [],
  pub readonly files: List<List<u8>> = [],
  pub readonly names: List<Text> = [],
}
  claim @digests.size == @files.size
  claim every file in @files { not file.is_empty() }
  claim every name in @names { not name.is_empty() }

pub fn Wanted.new() -> Wanted { Wanted {} }

// An empty file is left out, or it would be found in every other.
pub fn Wanted.add_file(edit self, digest: Str, take bytes: List<u8>) {
  if bytes.is_empty() { return }
  @digests.push(digest)
  @files.push(bytes)
}

pub fn Wanted.add_name(edit self, name: Str) {
  require not name.is_empty()

  @names.push(name)
}

// Whether this is a true finding of one of the targets.
pub spec fn Wanted.is_true(self, bytes: [u8], finding: Finding) -> Bool {
  finding.inside.is_empty() and match finding.target {
    :file(digest) => any i in 0..@files.size {
      @digests[i] == digest and finding.is_true(bytes, @files[i])
    }
    :name(name) => @names.has(name) and finding.is_true(bytes, [])
  }
}

// Whether the findings have each file that's in the text as base64, and each name that it refers
// to.
spec fn Wanted.covers_base64_and_names(self, text: [u8], findings: [Finding]) -> Bool {
  (every i in 0..@files.size {
    encoded.has_no_copy(text, @files[i]) or has_target(findings, :file(@digests[i]))
  })
    and (every name in @names {
      has_target(findings, :name(name)) or not mentions(text, name)
    })
}

pub fn Wanted.find_in(self, bytes: [u8]) -> List<Finding> {
  claim every finding in result { @is_true(bytes, finding) }
  claim every i in 0..@files.size {
    if has_copy(bytes, @files[i]) { has_target(result, :file(@digests[i])) }
  }

  claim every name in @names {
    if has_reference(bytes, name) { has_target(result, :name(name)) }
  }

  (copies, others) = (@find_exact(bytes), @find_base64_and_names(bytes))
  plain = escapes.undo(bytes) else return copies + others
  copies
    + others
    + @find_escaped_exact(bytes, plain, copies)
    + @find_escaped_base64_and_names(bytes, plain, others)
}

fn Wanted.find_exact(self, bytes: [u8]) -> List<Finding> {
  claim every finding in result { @is_true(bytes, finding) }
  claim every i in 0..@files.size {
    if @files[i].size < bytes.size and bytes.contains(@files[i]) {
      has_target(result, :file(@digests[i]))
    }
  }

  var findings = List<Finding>()
  for i, found in exact.find_each(bytes, @files) {
    // A copy that fills the file is the file itself.
    if found is some(offset) and @files[i].size < bytes.size {
      findings.push(Finding { target: :file(@digests[i]), form: :exact, offset })
    }
  }

  findings
}

// Returns the base64 copies and the references in the text as it stands, with no escape undone.
fn Wanted.find_base64_and_names(self, text: [u8]) -> List<Finding> {
  claim every finding in result {
    finding.form is not :exact and not finding.is_escaped and @is_true(text, finding)
  }

  claim @covers_base64_and_names(text, result)

  var findings = List<Finding>()
  for i, found in encoded.find_each(text, @files) {
    if found is some(encoded.Spot { offset, skip }) {
      findings.push(Finding { target: :file(@digests[i]), form: :base64(skip), offset })
    }
  }

  for i, found in references.find_each(text, @names.map(name => copy name.bytes)) {
    if found is some(offset) {
      findings.push(Finding { target: :name(@names[i]), form: :reference, offset })
    }
  }

  findings
}

// Returns the exact copies that only show in `plain`. One of those may fill it.
fn Wanted.find_escaped_exact(
  self,
  bytes: [u8],
  plain: [u8],
  as_written: [Finding],
) -> List<Finding> {
  proved require plain == escapes.unescaped(bytes)
  claim every finding in result { @is_true(bytes, finding) }
  claim every i in 0..@files.size {
    if @files[i].size < bytes.size and has_escaped_copy(bytes, @files[i]) {
      has_target(as_written, :file(@digests[i])) or has_target(result, :file(@digests[i]))
    }
  }

  var findings = List<Finding>()
  for i, found in exact.find_each(plain, @files, barred: escapes.mark_mid_escapes(bytes)) {
    target = Target.file(@digests[i])
    if found is some(offset)
        and @files[i].size < bytes.size
        and not as_written.any(known => known.target == target) {
      findings.push(behind_escapes(bytes, Finding { target, form: :exact, offset }))
    }
  }

  findings
}

// Returns the base64 copies and references that only show in `plain`.
fn Wanted.find_escaped_base64_and_names(
  self,
  bytes: [u8],
  plain: [u8],
  as_written: [Finding],
) -> List<Finding> {
  proved require plain == escapes.unescaped(bytes)
  claim every finding in result { @is_true(bytes, finding) }
  claim @covers_base64_and_names(plain, as_written + result)

  @find_base64_and_names(plain)
    .filter(finding => not as_written.any(known => known.target == finding.target))
    .map(finding => behind_escapes(bytes, finding))
}

// Turns a finding in the unescaped text into one in the bytes as they're written.
fn behind_escapes(bytes: [u8], finding: Finding) -> Finding {
  claim result.target == finding.target and result.inside == finding.inside
  claim every inner: List<u8> {
    if finding.target != :name("")
        and finding.is_at(escapes.unescaped(bytes), inner, finding.offset)
        and (finding.form is not :exact
          or (inner.size < bytes.size and not escapes.mid_escape(bytes)[finding.offset])) {
      result.is_true(bytes, inner)
    }
  }

  Finding { ..finding, offset: escapes.original_offset(bytes, finding.offset), is_escaped: true }
}
