// The player's call enters the water at the surface, and each layer passes it to the one below.
import ./water { Layer, layer_count }

pub type Call = rise | sink

pub type Signal { calls: [Call; layer_count] }

pub fn Signal.new() -> Signal {
  claim every layer in 0..layer_count { result.heard_at(layer) == :sink }

  Signal { calls: [Call.sink; layer_count] }
}

pub fn Signal.heard_at(self, layer: Layer) -> Call { @calls[layer] }

pub fn Signal.relay(edit self, call: Call) {
  claim @heard_at(0) == call
  claim every layer in 1..layer_count { @heard_at(layer) == (old self).heard_at(layer - 1) }

  for layer in reverse 1..layer_count { @calls[layer] = @calls[layer - 1] }
  @calls[0] = call
}
