// ETags, with which a manager's PUT can't overwrite a change that they haven't seen.
import codec
import error
import json { Json }
import sha256
import server/http { Request, Response }

// A tag is a hash of the body that's read, so nothing has to be saved or kept in step with it.
fn tag_of(body: Str) -> Text { "\"{codec.hex(sha256.sha256(body))}\"" }

pub fn tagged<T: Json>(value: T) -> Response {
  body = json.encode(value)
  http.json(200, body).header("etag", tag_of(body))
}

// `current` is what a GET would give. Call this inside the change that replaces it.
//
// The library's `check_preconditions` would also refuse some PUTs that have no If-Match, and any
// list of over 2 KB.
pub fn refuse_stale<T: Json>(request: Request, current: T?) {
  wanted = request.header_bytes("if-match") else return
  if current is some(value) and matches(wanted, tag_of(json.encode(value))) { return }
  fail error.new(412, "It isn't as you last read it.", code: "precondition_failed")
}

// A tag has no quote inside it, so no part of one that has a comma can be taken for ours.
fn matches(if_match: [u8], tag: Str) -> Bool {
  if_match == "*" or if_match.split(',').any(listed => listed.trim() == tag.bytes)
}
