import ./grid { Grid }
import ./land { Fuel, Land, Slope }
import ./plain
import ./spread { Wind }
import ./worlds { World, any_world }

fn expect_plain_ticks(world: World) {
  (crossings, terrain) = (world.crossings(), world.terrain())
  var fast = List<List<Tick?>>()
  for fires in world.fires.chunks(lane_count) {
    burn = Pack(world.model, fires).burn(terrain)
    for lane in 0..burn.fire_count { fast.push(burn.arrivals(lane)) }
  }

  expect fast == world.fires.map(fire => plain.arrivals(world.model, crossings, fire))
}

// Five spells of 13,107 ticks end at the last tick that a lane can hold.
test "arrival ticks match the plain version" (seed: Int, fires: u8) {
  expect_plain_ticks(any_world(seed, 8, fires % 70, [1, 4, 15, 300, 13_107]))
}

test "they match on larger maps, with a full pack and one fire over" {
  expect_plain_ticks(any_world(each(0..4), 30, lane_count + 1, [600, 13_107]))
}

fn world_of(rows: [Str], model: Model, fires: List<Fire>) -> World {
  fuels = rows.join("").bytes
    .map(letter => Fuel { rate: if letter == 'g' { 60 } else { 0 }, cleared_rate: 0 })
  grid = Grid { width: rows[0].size, height: rows.size }
  World { model, land: Land { grid, fuels, slopes: List.filled(fuels.size, Slope {}) }, fires }
}

test "a fire follows a spiral, which takes many sweeps" {
  spiral = ["ggggggg", "......g", "ggggg.g", "g...g.g", "g.ggg.g", "g.....g", "ggggggg"]
  model = Model { cell_metres: 1, tick_seconds: 1, spell_ticks: 99, spells: 1, wind_doubles_kmh: 5 }
  winds = [Wind { from: :west, kmh: 0 }]
  expect_plain_ticks(world_of(spiral, model, [0, 30, 48].map(start => Fire { start, winds })))
}

test "the last tick that counts is 65,534" {
  metres = each(u32(65_534), 65_535, 65_536)
  model = Model {
    cell_metres: metres,
    tick_seconds: 1,
    spell_ticks: 65_535,
    spells: 1,
    wind_doubles_kmh: 5,
  }

  world = world_of(["gg"], model, [Fire { start: 0, winds: [Wind { from: :west, kmh: 0 }] }])
  terrain = world.terrain()
  burn = Pack(model, world.fires).burn(terrain)
  expect burn.arrival(0, 1) == (if metres == 65_534 { 65_534 } else { none })
  expect_plain_ticks(world)
}
