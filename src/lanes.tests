import ./plain
import ./worlds { World, any_world, calm, land_of, model_of }

fn expect_plain_ticks(world: World) {
  (crossings, terrain) = (world.crossings(), world.terrain())
  var fast = List<List<Tick?>>()
  for fires in world.fires.chunks(lane_count) {
    burn = Pack(world.model, fires).burn(terrain)
    for lane in 0..burn.fire_count { fast.push(burn.arrivals(lane)) }
  }

  expect fast == world.fires.map(fire => plain.arrivals(world.model, crossings, fire))
}

// Five spells of 13,107 ticks end at the last tick that a lane can hold.
test "arrival ticks match the plain version" (seed: Int, fires: u8) {
  expect_plain_ticks(any_world(seed, 8, fires % 70, [1, 4, 15, 300, 13_107]))
}

test "they match on larger maps, with a full pack and one fire over" {
  expect_plain_ticks(any_world(each(0..4), 30, lane_count + 1, [600, 13_107]))
}

// Each `g` is grass, and the rest is rock. The model has one spell, in which there's no wind.
fn world_of(rows: [Str], model: Model, starts: [Cell]) -> World {
  rates: List<Rate> = rows.join("").bytes.map(letter => if letter == 'g' { 60 } else { 0 })
  fires = starts.map(start => Fire { start, winds: [calm] })
  World { model, land: land_of(rates, rows: rows.size), fires }
}

test "a fire follows a spiral, which takes many sweeps" {
  spiral = ["ggggggg", "......g", "ggggg.g", "g...g.g", "g.ggg.g", "g.....g", "ggggggg"]
  expect_plain_ticks(world_of(spiral, model_of(cell_metres: 1, spell_ticks: 99), [0, 30, 48]))
}

test "the last tick that counts is 65,534" {
  metres = each(u32(65_534), 65_535, 65_536)
  world = world_of(["gg"], model_of(cell_metres: metres, spell_ticks: 65_535), [0])
  terrain = world.terrain()
  burn = Pack(world.model, world.fires).burn(terrain)
  expect burn.arrival(0, 1) == (if metres == 65_534 { 65_534 } else { none })
  expect_plain_ticks(world)
}
