// Which school each pupil attends in one year.
import server/store
import ./areas { Areas }
import ./grid { Block }
import ./population { Child }

// A child is a key, so can't be at two schools. Their grade follows from the year and their age.
pub type Roll {
  pub readonly year: Int,
  pub readonly pupils: Map<Child, Block>,
  pub readonly moved: Int,  // How many were at another school the year before.
}
  claim every child, _ in @pupils { 5 <= @year - child.born <= 10 }

pub Roll is store.Row

pub spec fn is_school_age(child: Child, year: Int) -> Bool { 5 <= year - child.born <= 10 }

// The roll of the year before the game, when everyone attends their own area's school.
pub fn Roll.new(children: Set<Child>, areas: Areas) -> Roll {
  Roll { year: -1, pupils: Map(), moved: 0 }.next_year(children, areas, transfers: Set())
}

// A new pupil goes to their area's school, however full it is. The others stay where they are,
// unless they live on one of the blocks in `transfers`.
pub fn Roll.next_year(self, children: Set<Child>, areas: Areas, transfers: Set<Block>) -> Roll {
  claim result.year == @year + 1
  claim every child: Child {
    result.pupils.has(child) == (children.has(child) and is_school_age(child, @year + 1))
  }

  claim every child, school in result.pupils {
    if @pupils.has(child) and not transfers.has(child.home) {
      @pupils.get(child) == school
    } else {
      school == areas.school_for(child.home)
    }
  }

  // Nobody changes schools without being counted.
  claim result.moved == result.pupils.entry_list().count(pupil => {
    @pupils.has(pupil.key) and @pupils.get(pupil.key) != pupil.value
  })

  year = @year + 1
  var pupils = Map<Child, Block>()
  for child in children {
    if child.grade_in(year) is none { continue }
    kept_school = if transfers.has(child.home) { none } else { @pupils.get(child) }
    pupils[child] = kept_school else areas.school_for(child.home)
  }

  moved = pupils.count((child, school) => @pupils.get(child) is some(last) and last != school)
  Roll { year, pupils, moved }
}

pub fn Roll.count_at(self, school: Block) -> Int {
  claim result == @pupils.entry_list().count(pupil => pupil.value == school)

  @pupils.count((_, attended) => attended == school)
}

// A school's pupils in each grade, from kindergarten up.
pub fn Roll.grades_at(self, school: Block) -> List<Int> {
  claim result.size == 6

  // Each of the school's pupils is in exactly one grade.
  claim result.sum() == @count_at(school)
  claim every grade, count in result {
    count == @pupils.entry_list().count(pupil => {
      pupil.value == school and @year - pupil.key.born == grade + 5
    })
  }

  List.filled_by(population.grade_count, grade => {
    @pupils.count((child, attended) => attended == school and child.grade_in(@year) == grade)
  })
}
