// The bodies, and fields of bodies, that routes share.
import error
import json { Json }
import smtp
import server/http
import ./budget { Decision }
import ./text_rules { Prose }

// The officer's answer to a transfer or an amendment.
pub data NewReply { decision: Decision, note: Prose? = none }
pub NewReply is Json

data NoFields is Json {}

// For a withdrawal. It records no note, so it refuses one rather than drop it.
pub fn require_no_fields(body: http.Body) {
  if body.bytes.is_empty() { return }
  _ = json.decode_strict<NoFields>(body.bytes) catch _ {
    fail error.bad_request("a withdrawal records no note: send no body, or an empty JSON object")
  }
}

pub type Email = Text where smtp.Address.parse(it) is not none, "must be an email address"
