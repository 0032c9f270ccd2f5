// The numbers of one service's retired streams, which its new streams take, lowest first.

pub type Vacancies { numbers: List<u32> = [] }
  // The highest comes first, so the lowest is taken from the end.
  claim every j in 0..@numbers.size {
    every i in 0..j { @numbers[i] > @numbers[j] }
  }

pub spec fn Vacancies.has(self, number: u32) -> Bool {
  opaque
  @numbers.has(number)
}

pub fn Vacancies.new() -> Vacancies {
  claim result.size() == 0 and every number: u32 { not result.has(number) }

  Vacancies {}
}

pub fn Vacancies.size(self) -> Size { @numbers.size }

pub fn Vacancies.lowest(self) -> u32? {
  claim if result is some(lowest) { @has(lowest) } else { @size() == 0 }
  claim every number: u32 {
    if @has(number) { result is some(lowest) and lowest <= number }
  }

  @numbers.last()
}

// Removes the lowest number, if there is one.
pub fn Vacancies.fill_lowest(edit self) {
  claim @size() == max((old self).size() - 1, 0)
  claim every number: u32 {
    @has(number) == ((old self).has(number) and (old self).lowest() != number)
  }

  _ = @numbers.pop()
}

internal fn Vacancies.add_all(edit self, numbers: [u32]) {
  proved require numbers.all_distinct(number => number)
  proved require every number in numbers { not @has(number) }
  claim @size() == (old self).size() + numbers.size
  claim every number: u32 {
    @has(number) == ((old self).has(number) or numbers.has(number))
  }

  @numbers.extend(numbers)
  @numbers.sort_by(number => -Int(number))
}
