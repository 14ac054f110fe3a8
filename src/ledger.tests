import ./literals { gauge_of }
import ./measure { Kind }

type ShortSpan = Int where 1 <= it <= 12

test "a ledger's bounds are those of its readings, with the range's ends for the missing ones" (
  readings: List<i8?>,
  kind: Kind,
  span: ShortSpan,
) {
  gauge = gauge_of("-128", "127", "1")
  var ledger = Ledger(gauge), lows = List.filled(span + 1, -128), highs = List.filled(span + 1, 127)
  for reading in readings {
    ledger.record(if reading is some(steps) { Int(steps) } else { none })
    lows.insert(0, reading else -128)
    highs.insert(0, reading else 127)
    expect ledger.bounds(Measure { kind, gauge, span }) == match kind {
      :mean => Bounds { least: lows[..span].sum(), greatest: highs[..span].sum() }
      :change => Bounds { least: lows[0] - highs[span], greatest: highs[0] - lows[span] }
    }
  }
}
