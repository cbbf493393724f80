// Why leaving out the zeros doesn't change a sum.
part of notation

proof fn place_adds_its_term(
  key: Key,
  before: [Term],
  place: Term?,
  coefficient: Fraction,
  name: Str,
  after: [Term],
) {
  require shows(place, coefficient, name)
  require if place is some(term) { after == before + [term] } else { after == before }
  claim key.evaluate(after)
    == key.evaluate(before).plus(coefficient.value().times(key.value_of(name)))

  laws.zero_and_one(key.value_of(name))
  laws.zero_and_one(key.evaluate(before))
  if place is some(term) { laws.zero_and_one(key.value_of(term.name)) }
}
