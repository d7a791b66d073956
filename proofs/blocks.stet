// The terms that the claims in blocks.stet are written in, and lemmas about sums of weights.
part of blocks

pub spec fn blocks_for(size: Int) -> Int { (size + block_size - 1) / block_size }

// The sum of the weights before an index, which is the first ticket that falls there.
pub spec fn sum_before(weights: [Int], at: Int) -> Int {
  weights[..min(max(at, 0), weights.size)].sum()
}

pub spec fn falls_in(weights: [Int], at: Int, ticket: Int) -> Bool {
  sum_before(weights, at) <= ticket < sum_before(weights, at + 1)
}

// The places after the last weight count as zeros.
spec fn weight_at(weights: [Int], block: Int, place: Int) -> Int {
  weights.get(block * block_size + place) else 0
}

spec fn stored(light: LightBlock, heavy: Box<HeavyBlock>?, place: Place) -> Int {
  if heavy is some(block) { block.value[place] } else { light[place] }
}

spec fn stores(light: LightBlock, heavy: Box<HeavyBlock>?, weights: [Int], block: Int) -> Bool {
  every place in 0..block_size {
    stored(light, heavy, place) == weight_at(weights, block, place)
      and if heavy is none { 0 <= light[place] < light_limit } else { light[place] == moved }
  }
}

proof fn sums_rise(weights: [Int], low: Int, high: Int) {
  require low <= high, every weight in weights { weight >= 0 }
  claim 0 <= sum_before(weights, low) <= sum_before(weights, high) <= weights.sum()
}

proof fn light_sums(light: LightBlock, weights: [Int], block: Size) {
  require stores(light, none, weights, block)
  claim every end in 0..block_size + 1 {
    light[..end].sum()
        == sum_before(weights, block * block_size + end) - sum_before(weights, block * block_size)
      and 0 <= light[..end].sum() <= end * (light_limit - 1)
  }
}

proof fn heavy_sums(heavy: HeavyBlock, weights: [Int], block: Size) {
  require every place in 0..block_size { heavy[place] == weight_at(weights, block, place) }
  require every weight in weights { weight >= 0 }
  claim every end in 0..block_size + 1 {
    heavy[..end].sum()
        == sum_before(weights, block * block_size + end) - sum_before(weights, block * block_size)
      and 0 <= heavy[..end].sum() <= weights.sum()
  } by {
    sums_rise(weights, block * block_size, block * block_size + end)
  }
}
