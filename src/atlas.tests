import random
import ./model { World }

test "the paths are the same whether or not they were worked out in advance" (seed: u64) {
  var rng = random.new(seed)
  network = World { ..model.random_world(edit rng), router_count: 100 }.network()
  (for_one, for_many) = (Atlas.of(network, 1), Atlas.of(network, 2))
  expect for_one.table is none and for_many.table is some(known) and known.rows.size == 100
  for from in 0..100 {
    expect for_one.paths_from(network, from) == for_many.paths_from(network, from)
  }
}

test "a very large network's paths aren't all kept, however many routes it has" {
  expect Atlas.of(World { router_count: 3_001 }.network(), 1_000_000).table is none
}
