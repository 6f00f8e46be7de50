part of revisions

// The stretches run up to the only semicolon, or else to the end.
proof fn text_reads_back(id: Str, a: [Int], a_places: [Int]?, b: [Int], b_places: [Int]?) {
  claim if id.bytes + spaced(a) + addendum(a_places) == id.bytes + spaced(b) + addendum(b_places) {
    a == b and a_places == b_places
  }

  has_no_semicolon(a)
  has_no_semicolon(b)
  spaced_reads_back(a, b)
  spaced_reads_back(a_places else [], b_places else [])
}

proof fn has_no_semicolon(numbers: [Int]) {
  claim every byte in spaced(numbers) { byte != ';' }
  decreases numbers.size

  if numbers.size > 0 { has_no_semicolon(numbers[1..]) }
}

proof fn spaced_reads_back(a: [Int], b: [Int]) {
  claim if spaced(a) == spaced(b) { a == b }
  decreases a.size

  if a.size > 0 { first_number_ends(a) }
  if b.size > 0 { first_number_ends(b) }
  if a.size > 0 and b.size > 0 and spaced(a) == spaced(b) { spaced_reads_back(a[1..], b[1..]) }
}

// The first number runs up to the next space, or else to the end.
proof fn first_number_ends(numbers: [Int]) {
  require numbers.size > 0

  spec end = 1 + signed_decimal(numbers[0]).size
  claim spaced(numbers) == [' '] + signed_decimal(numbers[0]) + spaced(numbers[1..])
  claim every i in 1..end { spaced(numbers)[i] != ' ' }
  claim spaced(numbers).size == end or spaced(numbers)[end] == ' '
}
