// Places and storms that the tests of the command share.

pub const five_places = """
  town Far: 100,5
  town Notch: 20,5
  road Ring: 25,-5 25,1 40,1
  town Home: 1,1
  town Aside: 20,50
  """

// It has two prongs that point north, and moves east by 2 a minute.
pub const fork = """
  outline: 0,0 10,0 10,10 8,10 8,2 2,2 2,10 0,10
  at 0: 0,0
  at 15: 30,0
  """

// A track that runs east by 1 a minute, from `x` at minute `first`.
fn eastward(x: Int, first: Int, last: Int) -> Text {
  "at {first}: {x},0\nat {last}: {x + last - first},0"
}

// These two storms are 10 wide, and start with their west side at `x`.
pub fn square_from(x: Int, first: Int, last: Int) -> Text {
  "outline: {x},0 {x + 10},0 {x + 10},10 {x},10\n{eastward(x, first, last)}"
}

pub fn fork_from(x: Int, first: Int, last: Int) -> Text {
  notch = "{x + 8},10 {x + 8},2 {x + 2},2 {x + 2},10"
  "outline: {x},0 {x + 10},0 {x + 10},10 {notch} {x},10\n{eastward(x, first, last)}"
}

pub const ashby = "town Ashby: 20,5"
pub const loop_road = "road Loop: 20,5 20,50 80,50 80,5"
