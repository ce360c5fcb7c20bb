import ../share/artwork { Kind, Status }
import ./state { bos_sketch }

fn drawn(owner_id: Str, kind: Kind, status: Status = :acknowledged) -> Drawing {
  Drawing { ..bos_sketch(), owner_id, kind, status }
}

fn points_for(log: [Drawing]) -> List<Int> { score_all(log).map(it => it.points) }

expect points_for([]).is_empty()

test "each owner's drawings fall in value by themselves" {
  log = [
    drawn("ann", :sketch), drawn("di", :finished), drawn("ann", :finished), drawn("ann", :sketch),
  ]
  expect points_for(log) == [5, 10, 8, 3]
}

test "an owner's characters share one count" {
  of_fern = Drawing { ..drawn("ann", :finished), character_id: "fern" }
  expect points_for([drawn("ann", :finished), of_fern]) == [10, 8]
}

test "a drawing that isn't acknowledged earns nothing, and lowers nothing" {
  status: Status = each(:pending, :disputed, :turned_down, :withdrawn)
  expect points_for([drawn("ann", :finished, status), drawn("ann", :finished)]) == [0, 10]
}

test "a gift earns nothing, and lowers nothing" {
  gift = Drawing { ..drawn("ann", :finished), artist_team: :red }
  expect points_for([gift, drawn("ann", :finished)]) == [0, 10]
}
