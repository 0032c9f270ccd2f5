test "the lowest number is filled first, whenever it became vacant" {
  var vacancies = Vacancies.new()
  vacancies.add_all([5, 3, u32.max_value()])
  vacancies.fill_lowest()
  vacancies.add_all([0, 7])
  for number in [0, 5, 7, u32.max_value()] {
    expect vacancies.lowest() == number
    vacancies.fill_lowest()
  }

  vacancies.fill_lowest()
  expect vacancies.lowest() is none and vacancies.size() == 0
}
