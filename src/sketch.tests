import ./climate { Climate }
import ./spot { Spot }

test "a young vine, with a buried joint and two cuts" {
  var vine = Vine.seedling()
  for day in 1..=20 {
    _ = vine.grow(Climate { light: 75, celsius: 24, soil: 70 }, day)
  }

  expect vine.tend(Spot { main: 2 }, :bury) is none
  expect vine.cut(Spot { main: 1, side: 3 }) is none and vine.cut(Spot { main: 5 }) is none
  expect draw(vine) == """
              s1   s2   s3   s4
    m0   #
         |
    m1   o----o----o- / o----o>
         |
    m2   #----o----o----@----o>
         |
    m3   o----o----o----o----o>
         |
    m4   o----o----o----*----o>
         /
    m5   o----o----o----o----o>
         |
    m6   *----o----o----*>
         |
    m7   o----o----o>
         |
    m8   o>---o>

    {legend}

    """
}
