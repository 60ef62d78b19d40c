// Searches a file together with its entries, which it only has if it's an archive.
import ./archives { Entry }
import ./search { Finding, Form, Target, Wanted }

// Whether the finding is true of the entry that it names, or of the file if it names none. `inner`
// is the bytes of its target, if that's a file.
pub spec fn is_true(finding: Finding, file: [u8], entries: [Entry], inner: [u8]) -> Bool {
  (finding.inside.is_empty() and finding.is_true(file, inner))
    or any entry in entries { is_true_of(finding, entry, inner) }
}

spec fn is_true_of(finding: Finding, entry: Entry, inner: [u8]) -> Bool {
  finding.inside == entry.inside
    and (finding.is_true(entry.bytes, inner) or (is_at_start(finding) and fills(inner, entry)))
}

spec fn is_at_start(finding: Finding) -> Bool {
  finding.target is :file(_)
    and finding.form is :exact
    and finding.offset == 0
    and not finding.is_escaped
}

spec fn fills(inner: [u8], entry: Entry) -> Bool { inner.size > 0 and inner == entry.bytes }

pub spec fn has_copy(file: [u8], entries: [Entry], inner: [u8]) -> Bool {
  search.has_copy(file, inner) or any entry in entries { is_copied_in(entry, inner) }
}

spec fn is_copied_in(entry: Entry, inner: [u8]) -> Bool {
  fills(inner, entry) or search.has_copy(entry.bytes, inner)
}

pub spec fn has_reference(file: [u8], entries: [Entry], name: Text) -> Bool {
  search.has_reference(file, name)
    or any entry in entries { search.has_reference(entry.bytes, name) }
}

// Whether this is a true finding of one of the targets.
pub spec fn is_wanted(wanted: Wanted, file: [u8], entries: [Entry], finding: Finding) -> Bool {
  match finding.target {
    :file(digest) => any i in 0..wanted.files.size {
      wanted.digests[i] == digest and is_true(finding, file, entries, wanted.files[i])
    }
    :name(name) => wanted.names.has(name) and is_true(finding, file, entries, [])
  }
}

// Each target has one finding of each kind, in the first entry that has one. The file's own bytes
// come last.
pub fn find_in(wanted: Wanted, file: [u8], entries: [Entry]) -> List<Finding> {
  claim every finding in result { is_wanted(wanted, file, entries, finding) }
  claim every i in 0..wanted.files.size {
    if has_copy(file, entries, wanted.files[i]) {
      search.has_target(result, :file(wanted.digests[i]))
    }
  }

  claim every name in wanted.names {
    if has_reference(file, entries, name) { search.has_target(result, :name(name)) }
  }

  var findings = List<Finding>()
  for done, entry in entries {
    invariant every earlier in entries[..done] { covers(wanted, earlier, findings) }

    add_new(edit findings, find_in_entry(wanted, entry))
  }

  add_new(edit findings, wanted.find_in(file))
  findings
}

// Whether the findings have each target that's in the entry.
spec fn covers(wanted: Wanted, entry: Entry, findings: [Finding]) -> Bool {
  (every i in 0..wanted.files.size {
    if is_copied_in(entry, wanted.files[i]) {
      search.has_target(findings, :file(wanted.digests[i]))
    }
  })
    and every name in wanted.names {
      if search.has_reference(entry.bytes, name) { search.has_target(findings, :name(name)) }
    }
}

spec fn is_wanted_in(wanted: Wanted, entry: Entry, finding: Finding) -> Bool {
  match finding.target {
    :file(digest) => any i in 0..wanted.files.size {
      wanted.digests[i] == digest and is_true_of(finding, entry, wanted.files[i])
    }
    :name(name) => wanted.names.has(name) and is_true_of(finding, entry, [])
  }
}

fn find_in_entry(wanted: Wanted, entry: Entry) -> List<Finding> {
  claim every finding in result { is_wanted_in(wanted, entry, finding) }
  claim covers(wanted, entry, result)

  var findings =
    wanted.find_in(entry.bytes).map(finding => Finding { ..finding, inside: entry.inside })
  for i, inner in wanted.files {
    if inner == entry.bytes {
      findings.push(Finding {
        target: :file(wanted.digests[i]),
        form: :exact,
        offset: 0,
        inside: entry.inside,
      })
    }
  }

  findings
}

fn add_new(edit findings: List<Finding>, take more: List<Finding>) {
  claim every finding in findings { (old findings).has(finding) or (old more).has(finding) }
  claim every target: Target {
    search.has_target(findings, target)
      == (search.has_target(old findings, target) or search.has_target(old more, target))
  }

  more.retain(new => not findings.any(known => is_same_kind(known, new)))
  findings.append(more)
}

fn is_same_kind(one: Finding, other: Finding) -> Bool {
  one.target == other.target and (one.form is :base64(_)) == (other.form is :base64(_))
}
