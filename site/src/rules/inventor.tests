import ./course_text

test "enough seeds give a course that one soon turns up, and each fits in a link" {
  courses = List.filled_by(40, seed => invent(seed)).filter_map(found => found)
  expect courses.size >= 10
  for course in courses { expect course_text.read(course_text.write(course)) == course }
}
