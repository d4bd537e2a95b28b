// The names that callers choose for offices, customers and requests.

const id_bytes = ascii_set_where(c => {
  c is 'a'..='z' | 'A'..='Z' | '0'..='9' | '-' | '_' | '.' | '@' | '+'
})

// An id has to work as one part of a path, so it has no slash and can't be "." or "..".
fn is_id(text: Str) -> Bool {
  1 <= text.size <= 100 and not text.starts_with(".") and text.skip(0, id_bytes) == text.size
}

pub type Id = Text where is_id(it), "must be 1 to 100 letters, digits or -_.@+, with no dot first"

pub proof fn is_there_once_at_most(ids: [Text], id: Text) {
  require ids.strictly_sorted((a, b) => a < b)
  claim ids.count(it => it == id) <= 1
  decreases ids.size

  last = ids.last() else return
  earlier = ids[..ids.size - 1]
  is_there_once_at_most(earlier, id)
  prove earlier.count(it => it == last) == 0
}

test is_id {
  "pago-pago"       => true
  "sina@example.ws" => true
  ""                => false
  ".."              => false
  "a/b"             => false
  ".a"              => false
  "A_9+z"           => true
  "fa'afetai"       => false
  "māori"           => false
}

expect is_id("a".repeat(100)) and not is_id("a".repeat(101))
