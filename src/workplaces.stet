// The department and the site of everyone in the directory, spelled for a SEEK's filters.
import ./filters { Workplace }
import ./people { Person }

// Many people share a department and a site, so each such pair is spelled, and filtered, just once.
pub data Workplaces { distinct: List<Workplace>, of_person: List<Size> }

pub spec fn Workplaces.of(self, at: Int) -> Workplace? {
  index = @of_person.get(at) else return none
  @distinct.get(index)
}

pub fn Workplaces.new(people: [Person]) -> Workplaces {
  claim every at, person in people {
    result.of(at) == Workplace(person.department.text, person.site.text)
  }

  var distinct = List<Workplace>(), of_person = List<Size>(), seen = Map<(Str, Str), Size>()
  for done, person in people {
    invariant of_person.size == done and every at, index in of_person {
      index < distinct.size
        and distinct[index] == Workplace(people[at].department.text, people[at].site.text)
    }

    invariant every pair, index in seen {
      index < distinct.size and distinct[index] == Workplace(pair.0, pair.1)
    }

    pair = (person.department.text[..], person.site.text[..])
    index = seen.get_or_insert(pair, distinct.size)
    if index == distinct.size {
      distinct.push(Workplace(person.department.text, person.site.text))
    }

    of_person.push(index)
  }

  Workplaces { distinct, of_person }
}
