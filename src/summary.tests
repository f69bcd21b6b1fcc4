import ./samples { drawn }

test "cuts and fills are added up, and don't cancel out" {
  survey = drawn(["1000 5000 4500 -250 ."])
  old_filling = drawn(["5000 5000 4500 1 ."])
  drainage = Drainage(drawn(["3000 3000 3000 -250 ."]), [1, 1, 1, 0, 255])
  expect report(survey.heights, old_filling.heights, drainage) == """
    cells with data: 4
    outlets: 1

    height altered by       cells        total (m)  largest (m)
    old filling                 2            4.251        4.000
    new method                  3            5.500        2.000
      carving                   2            3.500        2.000
      fallback filling          1            2.000        2.000

    """
}
