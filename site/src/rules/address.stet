// The page's address says which tent to play, as in "?tent=7" or "?tent=4242&grade=hard".
import ./grades { Grade, TentName, has_grades }
import ./trail { parse_number, trail_length }

pub type Address = bare | bad | names(TentName)

// Takes the values of "tent" and "grade" in the query.
pub fn read_address(tent: Str?, grade: Str?) -> Address {
  claim (result == :bare) == (tent is none and grade is none)

  // A link from before there were grades still names the same tent.
  claim if grade is none and tent is some(digits) and parse_number(digits) is some(number) {
    result == :names(TentName { number, grade: :medium })
  }

  // No address opens another tent than the one that it spells out.
  claim if result is :names(name) {
    parse_number(tent else "") == name.number and name.grade.name == (grade else "medium")
  }

  // A grade needs a number, and one that's beyond the trail.
  claim if grade is not none and (parse_number(tent else "") else 0) <= trail_length {
    result == :bad
  }

  if tent is none and grade is none { return :bare }
  number = parse_number(tent else "") else return :bad
  word = grade else return :names(TentName { number })
  if not has_grades(number) { return :bad }
  :names(TentName { number, grade: Grade.from_name(word) else return :bad })
}

pub fn address_of(name: TentName) -> Href {
  if name.grade == :medium { return "?tent={name.number}" }
  "?tent={name.number}&grade={name.grade.name}"
}
