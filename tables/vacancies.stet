// The numbers of one service's retired streams, which its new streams take, lowest first.

// The highest comes first, so the lowest is taken from the end.
pub type Vacancies { numbers: List<u32> = [] }

pub fn Vacancies.new() -> Vacancies { Vacancies {} }

pub fn Vacancies.size(self) -> Size { @numbers.size }

pub fn Vacancies.lowest(self) -> u32? { @numbers.last() }

// Removes the lowest number, if there is one.
pub fn Vacancies.fill_lowest(edit self) { _ = @numbers.pop() }

// Adds numbers that aren't here yet.
pub fn Vacancies.add_all(edit self, numbers: [u32]) {
  @numbers.extend(numbers)
  @numbers.sort_by(number => -Int(number))
}
