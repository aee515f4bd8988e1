// Small generated schools, for the tests of every module.
import ./school { Applicant, Club, School }

pub type Few = Int where 0 <= it <= 5
pub type Seats = Int where 0 <= it <= 3

// The numbers pick clubs and applicants, whichever exist.
pub data Sketch { rankings: List<List<Few>>, clubs: List<(Seats, List<Few>)> }

fn distinct_below(picks: [Few], limit: Size) -> List<Size> {
  var found = List<Size>()
  if limit == 0 { return found }
  for pick in picks { found.push_unique(pick % limit) }
  found
}

// Has up to six applicants, named A0, A1 and so on, and up to four clubs, named from C0.
pub fn Sketch.school(self) -> School {
  rankings = @rankings.first_items(6)
  var clubs = List<Club>(), applicants = List<Applicant>()
  for at, (capacity, listed) in @clubs.first_items(4) {
    clubs.push(Club.listing("C{at}", capacity, distinct_below(listed, rankings.size)))
  }

  for at, ranking in rankings {
    applicants.push(Applicant { name: "A{at}", choices: distinct_below(ranking, clubs.size) })
  }

  School { title: "Sample", applicants, clubs }
}
