// The family whose fingerprints are in scripts.tests, as an earlier version of the page saved it.
import json
import ./family { Family }

const saved_file: [u8] = embed "saved_family.json"

pub fn saved_text() -> Text { saved_file.utf8_lossy() }

pub fn saved_family() -> Family {
  json.try_decode<Family>(saved_text()) else panic("a saved family no longer opens")
}
