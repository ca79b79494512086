// What the largest tank's layers say about the smaller ones.
part of sweep

// The largest tank's level when one of this size runs out, if no more rain comes.
spec fn empty_at(layers: [Layer], top: Int, size: Volume) -> Int {
  opaque

  claim if 0 <= top < layers.size {
    layers[top].peak - size <= result <= max(layers[top].peak - size, layers[top].floor)
  }

  layer = layers.get(top) else return 0
  if top == 0 { return layer.peak - size }
  max(layer.peak - size, min(layer.floor, empty_at(layers, top - 1, size)))
}

// Just the first `count` tanks are smaller than this fall.
spec fn are_below(sizes: [Volume], count: Int, fall: Int) -> Bool {
  0 <= count <= sizes.size and every tank, size in sizes { (tank < count) == (size < fall) }
}

// The layer was last drawn down to this level.
spec fn Layer.rests_at(self, level: Int, sizes: [Volume]) -> Bool {
  max(@floor, 0) <= level <= @peak
    and (@floor >= 0 or level == 0)
    and are_below(sizes, @dry, @peak - level)
}

// Each layer begins where the one below it was left, and has a lower peak.
spec fn is_stack(layers: [Layer], top: Int, sizes: [Volume]) -> Bool {
  opaque

  claim if result {
    0 <= top < layers.size and (top == 0) == (layers[top].floor < 0)
  }

  claim if result { layers[top].peak <= max_volume + 1 }
  claim if result and top == 0 { layers[0].floor == -1 and layers[0].peak == max_volume + 1 }

  layer = layers.get(top) else return false
  if top == 0 { return layer.floor == -1 and layer.peak == max_volume + 1 }
  below = layers[top - 1]
  is_stack(layers, top - 1, sizes)
    and below.rests_at(layer.floor, sizes)
    and layer.peak < below.peak
}

proof fn same_layers(before: [Layer], after: [Layer], top: Int, sizes: [Volume]) {
  require is_stack(before, top, sizes), top < after.size
  require every at in 0..top { after[at] == before[at] }
  require after[top].floor == before[top].floor, after[top].peak == before[top].peak
  claim is_stack(after, top, sizes)
  claim every size in sizes { empty_at(after, top, size) == empty_at(before, top, size) }

  if top > 0 { same_layers(before, after, top - 1, sizes) }
}
