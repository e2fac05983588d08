// Where the eleven stand, and who is near enough to pass to whom.
import ./player { Role }

pub const team_size = 11

// A place in the team. The keeper's comes first, and then each line from left to right.
pub type Slot = Int where 0 <= it < team_size
pub const keeper_slot: Slot = 0

pub table Formation | title: Str | defenders: Size | midfielders: Size | forwards: Size {
  four_four_two     | "4-4-2"    | 4               | 4                 | 2
  four_three_three  | "4-3-3"    | 4               | 3                 | 3
  three_five_two    | "3-5-2"    | 3               | 5                 | 2
  five_three_two    | "5-3-2"    | 5               | 3                 | 2
}

pub fn Formation.role(self, slot: Slot) -> Role {
  if slot == keeper_slot { return :keeper }
  if slot <= @defenders { return :defender }
  if slot <= @defenders + @midfielders { :midfielder } else { :forward }
}

// The slots that make up one line of the team, from left to right.
pub fn Formation.line(self, role: Role) -> List<Slot> {
  var slots = List<Slot>()
  for slot in 0..team_size {
    if @role(slot) == role { slots.push(slot) }
  }

  slots
}

// Distances across the pitch are in yards from the team's own left touchline.
pub const pitch_width = 70
const longest_pass_across = 21

// Where the players stand in a line of one, two and so on.
const spreads: List<List<Int>> = [
  [35],
  [26, 44],
  [16, 35, 54],
  [6, 25, 45, 64],
  [5, 20, 35, 50, 65],
]

pub fn Formation.across(self, slot: Slot) -> Int {
  line = @line(@role(slot))
  spreads[line.size - 1][slot - line[0]]
}

// Two slots whose players pass to each other.
pub data Link { from: Slot, to: Slot } where from < to

fn Formation.find_links(self) -> List<Link> {
  var links = List<Link>()
  for from in 0..team_size {
    for to in from + 1..team_size {
      lines_apart = Int(@role(to)) - Int(@role(from))
      if lines_apart <= 1 and (@across(from) - @across(to)).abs() <= longest_pass_across {
        links.push(Link { from, to })
      }
    }
  }

  links
}

const links_by_formation: List<List<Link>> = Formation.all.map(formation => formation.find_links())

pub fn Formation.links(self) -> [Link] { links_by_formation[Int(self)] }

// The slots that this one passes to.
pub fn Formation.neighbors(self, slot: Slot) -> List<Slot> {
  claim not result.has(slot)

  var neighbors = List<Slot>()
  for link in @links() {
    if link.from == slot { neighbors.push(link.to) }
    if link.to == slot { neighbors.push(link.from) }
  }

  neighbors
}

test "a formation's title counts its lines" {
  formation = each(Formation.all)
  sizes = Role.all.map(role => formation.line(role).size)
  expect sizes[0] == 1 and sizes.sum() == 11
  expect formation.title == "{sizes[1]}-{sizes[2]}-{sizes[3]}"
}

test "everyone has two neighbors, and all but the forwards have one further up the pitch" {
  formation = each(Formation.all)
  slot = each(0..11)
  neighbors = formation.neighbors(slot)
  expect neighbors.size >= 2
  expect formation.role(slot) == :forward
    or neighbors.any(other => Int(formation.role(other)) > Int(formation.role(slot)))
}

test "a central midfielder has more neighbors than a fullback" {
  expect Formation.four_four_two.neighbors(1) == [2, 5, 6]
  expect Formation.four_four_two.neighbors(6) == [1, 2, 3, 5, 7, 9, 10]
}
