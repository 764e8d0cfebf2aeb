// The sea is a stack of layers. Layer 0 is at the surface.

pub const layer_count = 30
pub const deepest_layer = layer_count - 1
pub const layer_meters = 10
pub const sea_meters = layer_count * layer_meters

pub type Layer = Int where 0 <= it < layer_count
