test "a short call travels down as a band, a layer at a time" {
  var signal = Signal()
  for _ in 0..3 { signal.relay(:rise) }
  for _ in 0..10 { signal.relay(:sink) }
  for layer in 0..layer_count {
    expect (signal.heard_at(layer) == :rise) == (10 <= layer <= 12)
  }
}
