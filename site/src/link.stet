// An engine as a piece of an address.
import codec
import json
import ./engine { Engine }

pub fn encode(engine: Engine) -> Text { codec.base64_url(json.encode(engine)) }

// Reading checks every limit, so a link can't bring in an engine that the workshop couldn't build.
pub fn decode(text: Str) -> Engine? { json.try_decode<Engine>(try codec.from_base64(text)?.utf8()) }
