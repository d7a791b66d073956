// Lemmas about sums of weights.
part of blocks

proof fn sums_rise(weights: [Int], low: Int, high: Int) {
  require low <= high, every weight in weights { weight >= 0 }
  claim 0 <= sum_before(weights, low) <= sum_before(weights, high) <= weights.sum()
}

proof fn light_sums(light: LightBlock, weights: [Int], block: Size) {
  require stores(light, none, weights, block)
  claim every end in 0..block_size + 1 {
    light[..end].sum()
        == sum_before(weights, block * block_size + end) - sum_before(weights, block * block_size)
      and 0 <= light[..end].sum() <= end * (light_limit - 1)
  }
}

proof fn heavy_sums(heavy: HeavyBlock, weights: [Int], block: Size) {
  require every place in 0..block_size { heavy[place] == weight_at(weights, block, place) }
  require every weight in weights { weight >= 0 }
  claim every end in 0..block_size + 1 {
    heavy[..end].sum()
        == sum_before(weights, block * block_size + end) - sum_before(weights, block * block_size)
      and 0 <= heavy[..end].sum() <= weights.sum()
  } by {
    sums_rise(weights, block * block_size, block * block_size + end)
  }
}
