// Reads a closure from JSON.
import json { Json, RawJson }
import ./closure { Closure, PositionId }

// A Pay is read from 1.200 as from 1.20, though whoever wrote it may have meant 1,200. Only the
// text shows the difference, so these types read each pay again as it's written.
data WrittenClosure is Json { positions: Map<PositionId, WrittenPosition> }
data WrittenPosition { pay: WrittenPay }

type WrittenPay = RawJson
  where not has_extra_decimals(it), "must have at most 2 digits after the point"

pub fn read_closure(source: [u8]) -> Closure fails json.Error {
  facts = json.decode_strict<Closure>(source)
  _ = json.decode<WrittenClosure>(source)
  facts
}

// With an exponent, as in 1.200e3, any number of decimals will do.
fn has_extra_decimals(pay: RawJson) -> Bool {
  number = json.unquote(pay.text()) else pay.text()
  (_, some(decimals)) = number.cut('.') else return false
  decimals.size > 2 and decimals.bytes.all(byte => byte.is_digit())
}
