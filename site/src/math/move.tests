expect Move.scale(0, Fraction(0)).refusal(2) == :zero_factor
expect Move.add(0, 1, Fraction(0)).refusal(2) == :zero_factor
expect Move.add(1, 1, Fraction(-1)).refusal(2) == :same_row
expect Move.swap(1, 1).refusal(2) == :same_row
expect Move.swap(0, 2).refusal(2) == :no_such_row
expect Move.scale(1, Fraction(-1)).refusal(2) is none
expect Move.combine(0, 1, Fraction(0), Fraction(each(0, 1))).refusal(2) == :zero_own_factor
expect Move.combine(0, 1, Fraction(2), Fraction(0)).refusal(2) == :zero_factor
expect Move.combine(1, 1, Fraction(2), Fraction(-2)).refusal(2) == :same_row
expect Move.combine(2, 1, Fraction(2), Fraction(-3)).refusal(2) == :no_such_row
