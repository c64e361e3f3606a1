import random
import ./atlas { Atlas }
import ./compress { compress }
import ./model
import ./route { resolve }

test "each failure has the effect that it has in the model" (seed: u64) {
  var rng = random.new(seed)
  world = model.random_world(edit rng)
  network = world.network()
  atlas = Atlas.of(network, 1)
  for _ in 0..5 {
    request = world.random_request(edit rng)
    wanted = world.wanted_paths(request)
    if wanted.is_empty() { continue }
    resolved = resolve(network, request.from, request.steps)
    list = compress(network, atlas, resolved)
    baseline = Baseline.of(network, atlas, Compiled { list, stages: resolved.stages })

    for (_, down) in world.failures() {
      broken = world.without(down)
      permitted = broken.permitted_paths(request.from, list.map(segment => segment.entry))
      match fate(network, baseline, down) {
        :holds => expect not permitted.is_empty() and permitted.all(path => wanted.has(path))
        :strays(detours, cost, entered) => {
          expect entered == world.entered(request, list.map(segment => segment.entry), down)
          expect detours == list.filter(each => {
            usual = world.permitted_paths(each.from.router, [each.entry])
            broken.permitted_paths(each.from.router, [each.entry]).any(path => not usual.has(path))
          })

          expect not permitted.is_empty()
          expect permitted.all(path => not wanted.has(path) and model.total_cost(path) == cost)
        }
        :dropped(segment) => {
          expect permitted.is_empty()
          expect segment == list.first_where(
            each => broken.permitted_paths(each.from.router, [each.entry]).is_empty()
          )
        }
      }
    }
  }
}
