// A confirmation has to say what the person was shown. An import's preview or a run's list can come
// to megabytes, so it sends a fingerprint of that in place of a `calls.Seen`.
import codec
import json { Json }
import sha256

pub fn fingerprint_of<T: Json>(shown: T) -> Text { codec.hex(sha256.sha256(json.encode(shown))) }
