// Lemmas about sums of weights.
part of blocks

proof fn light_sums(light: LightBlock, weights: [Int], block: Size) {
  require stores(light, none, weights, block)
  claim every end in 0..block_size + 1 {
    light[..end].sum()
        == sum_before(weights, block * block_size + end) - sum_before(weights, block * block_size)
      and 0 <= light[..end].sum() <= end * (light_limit - 1)
  }
}

proof fn heavy_sums(heavy: HeavyBlock, weights: [Int], block: Size) {
  require every place in 0..block_size { heavy[place] == weight_at(weights, block, place) }
  require every weight in weights { weight >= 0 }
  claim every end in 0..block_size + 1 {
    heavy[..end].sum()
        == sum_before(weights, block * block_size + end) - sum_before(weights, block * block_size)
      and 0 <= heavy[..end].sum() <= weights.sum()
  }
}
