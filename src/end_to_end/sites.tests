// The site files that the tests of more than one subject run on.

// A shelter at each end of a strip of grass. Clearing stops a fire dead. In still air a fire gets
// three cells from its start, so only the windy one in the middle reaches the east shelter.
pub const two_shelters = """
  cell-metres 30
  workdays 3
  spells 1
  fuel g 3.1 0
  fuel-map
  ggggggggggg
  end
  shelter Emu 1,1
  shelter Turtle 11,1
  protect 8,1
  patch west 2 3,1
  patch east 1 9,1
  patch by-the-spring 1 7,1:8,1
  patch everything 4 3,1:7,1
  fire 4,1 0
  fire 5,1 0
  fire 6,1 20W
  """

// Plans that are refused on `two_shelters`, and why.
pub table BadPlan | written: Str         | message: Str {
  protected       | "west+by-the-spring" | "by-the-spring touches a shelter or a protected cell"
  too_long        | "everything"         | "everything takes the plan over the workdays that are available"
  repeated        | "east+east"          | "east is in the plan twice"
  unknown         | "north"              | "no patch is named 'north'"
}

// Three shelters, each on its own stretch of grass. Four, six and two of the fires reach them.
pub const three_shelters = """
  cell-metres 10
  workdays 4
  fuel g 6 0
  fuel ^ 0 0
  fuel-map
  gggggggg^gggggggg^ggggg
  end
  shelter gallery 1,1
  shelter lookout 10,1
  shelter creek 19,1
  patch gallery-near 3 3,1
  patch gallery-far 1 7,1
  patch lookout-near 3 12,1
  patch lookout-far 2 15,1
  patch creek-front 1 21,1
  fire 4,1 0
  fire 5,1 0
  fire 6,1 0
  fire 8,1 0
  fire 13,1 0
  fire 14,1 0
  fire 14,1 0
  fire 16,1 0
  fire 17,1 0
  fire 17,1 0
  fire 22,1 0
  fire 23,1 0
  """

// Clearing the track holds one fire up for eight hours. The other starts beyond it.
pub const overhang = """
  cell-metres 30
  workdays 2
  fuel g 3 0.06
  fuel ^ 0 0
  fuel-map
  gggggggg^^^
  gggggggg^^^
  gggggggg^^^
  end
  shelter overhang 7,2
  patch track 2 3,1:3,3
  patch front 1 5,1:5,2
  fire 1,2 0
  fire 4,2 0
  """

// Runs a test once for each kind of report on `overhang`.
pub fn each_report() -> Str {
  each(
    "rank site",
    "rank site --share",
    "days site",
    "days site --share",
    "compare site track",
    "compare site track --share",
  )
}

// Each cell takes 100 seconds to cross, so both fires reach the shelter within half an hour. Ticks
// of a minute round that up to 120 seconds.
pub const long_strip = """
  cell-metres 10
  workdays 2
  fuel g 6 0
  fuel-map
  gggggggggggggggggggg
  end
  shelter gallery 1,1
  limit gallery 50%
  patch track 2 10,1
  fire 5,1 0
  fire 18,1 0
  """

// This has two fuels, rock, slopes and a wind that turns. The spring is on protected ground.
pub const hillside = """
  cell-metres 30
  workdays 3
  spells 3
  fuel g 1.5 0
  fuel t 3 0.5
  fuel ^ 0 0
  fuel-map
  ggttggg^gg
  ggttgg^^gg
  ggttgggggg
  end
  slope-map
  0 0 0 0 10E 10E 0 0 0 0
  0 0 0 0 10E 10E 0 0 0 0
  0 0 0 0 20W 20W 0 0 0 0
  end
  shelter gallery 10,1
  protect 9,3:10,3
  patch gully 1 3,1:3,3
  patch front 2 7,3
  patch spring 1 9,2:9,3
  fire 1,2 10W 20NW 5SW
  fire 5,1 0
  """
