import ./model { World }
import ./moderator { world_catalog }
import ./samples { spelled }

test "the rows are the model's, at every minimum and in every order" (seed: u64) {
  world = World.from_seed(seed)
  catalog = world_catalog(world)
  var candidates = Candidates.new(catalog)
  candidates.move_minimum(catalog, -1)
  for minimum in 1..=world.families().size {
    for order in ["support", "follows lost", "name"] {
      expect candidates.rows.value.map(id => catalog.entries[id].domain.name)
        == world.candidates(minimum, order).map(name => spelled(name))

      candidates.next_order(catalog)
    }

    candidates.move_minimum(catalog, 1)
  }
}
