// Which tool is which, when one plan takes another's place. A saved plan has no ids, but it keeps
// its tools in order, so a tool is known by its design, its hole and its rank among those like it.
import ./board { Board }
import ./design { Design }
import ./panel { Hole }

// The id that each tool of `after` had in `before`. It leaves out those that are new or changed,
// and those that can't be told from another that's like them.
pub fn former_ids(before: Board, after: Board) -> Map<Int, Int> {
  claim pairs_only_alike(result, before, after)

  has_same_tools = designs(before) == designs(after)
  var found = Map<Int, Int>(), seen = Set<Int>()
  for id, place in after.places {
    invariant pairs_only_alike(found, before, after)

    if seen.has(id) { continue }
    (were, are) = (ids_with(before, place.tool.design), ids_with(after, place.tool.design))
    for rank, former in former_ranks(holes(before, were), holes(after, are), has_same_tools) {
      invariant pairs_only_alike(found, before, after)

      seen.add(are[rank])
      if former is some(former_rank) { found[are[rank]] = were[former_rank] }
    }
  }

  found
}

spec fn pairs_only_alike(pairs: Map<Int, Int>, before: Board, after: Board) -> Bool {
  every id, former in pairs {
    after.places.has(id)
      and before.places.has(former)
      and before.places[former].tool.design == after.places[id].tool.design
  }
}

// `were` and `are` have the holes of tools that are alike. One change either adds or removes such a
// tool, and moves none, or else only moves tools. A tab may have missed several, though, so a move
// to or from another's hole isn't trusted.
fn former_ranks(were: [Hole], are: [Hole], has_same_tools: Bool) -> List<Size?> {
  has_none_moved =
    were.size != are.size and (were.all(hole => are.has(hole)) or are.all(hole => were.has(hole)))

  List.filled_by(are.size, rank => {
    if were.get(rank) == are[rank] { return rank }
    if has_none_moved { return were.find(are[rank]) }
    if has_same_tools and not were.has(are[rank]) and not are.has(were[rank]) { rank } else { none }
  })
}

fn designs(board: Board) -> List<Design> {
  board.places.keys().sorted().map(id => board.places[id].tool.design)
}

fn ids_with(board: Board, design: Design) -> List<Int> {
  claim every id in result {
    board.places.has(id) and board.places[id].tool.design == design
  }

  board.places.keys().filter(id => board.places[id].tool.design == design).sorted()
}

fn holes(board: Board, ids: [Int]) -> List<Hole> { ids.map(id => board.places[id].hole) }
