// A family as it's kept in a file.
import json
import ./rules/family { Family }

pub fn read_family(text: Str) -> Family? { json.try_decode<Family>(text) }

pub fn family_text(family: Family) -> Text { json.encode(family) }
