type Place = Int where 0 <= it < 11

// There are enough operators for a crew to take more than one word.
type Person = Int where 0 <= it < 5
fn crew_of(people: [Person]) -> BitSet { BitSet.of(people.map(person => Size(person * 31))) }

type Action = open(Place, List<Person>) | close(Place)

test "a lane finds the place that a search from the front would" (actions: List<Action>) {
  var lane = Lane.new(11), crews = List.filled(11, List<Person>())
  for action in actions {
    match action {
      :open(place, people) => {
        lane.open(place, crew_of(people))
        crews[place].extend(people)
      }
      :close(place) => {
        lane.close(place)
        crews[place].clear()
      }
    }

    choices: List<List<Person>> = [[], [0], [1], [2], [3], [4], [0, 4], [1, 2, 3]]
    for free in choices {
      expect lane.first_for(crew_of(free))
        == crews.find_where(crew => crew.any(person => free.has(person)))
    }
  }
}

test "a lane of any length is emptied from its front" {
  places = each(0..10)
  var lane = Lane.new(places)
  for place in reverse 0..places { lane.open(place, crew_of([1])) }
  for place in 0..places {
    expect lane.first_for(crew_of([1])) == place
    lane.close(place)
  }

  expect lane.first_for(crew_of([1])) is none
}
