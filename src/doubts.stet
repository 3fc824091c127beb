// Which cached exports this copy of the server no longer trusts.
//
// A write with the triggers off keeps the batch's version, and so its cached export. Once the check
// before a step has failed at a version, that version's export is built afresh at every fetch.
//
// The step can't record that itself, since a change may only write to its transaction, which the
// refusal rolls back. So its failure carries the version out, from `attach` to `answer_failure`.

import error
import server/http { Request, Response }

// Versions are random, so partners can share the set.
pub type DoubtedVersions { versions: Set<Text> = Set() }

pub fn DoubtedVersions.new() -> DoubtedVersions { DoubtedVersions {} }
fn DoubtedVersions.add(edit self, version: Str) { @versions.add(version) }
fn DoubtedVersions.has(self, version: Str) -> Bool { @versions.has(version) }

pub locked port Doubts = DoubtedVersions { add, has }

const attachment_name = "doubted_version"

// Returns the failure, which now has this version doubted when it's answered.
pub fn attach(take failure: error.Error, version: Str) -> error.Error {
  error.with_attachment(failure, attachment_name, copy version.bytes)
}

// Makes the server's reply to any failure, and leaves its attachments out of that.
pub fn answer_failure(request: Request, failure: error.Error) -> Response {
  for (name, version) in failure.attachments() {
    if name == attachment_name { Doubts.add(version.utf8_lossy()) }
  }

  http.json_errors(request, failure)
}
