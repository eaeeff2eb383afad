import ./lesson { between, makeup, weekly }

test "neighboring vacancies join, in whatever order they're given" {
  day = [
    weekly("cole", between(1615, 1700), :released_late),
    weekly("ames", between(1500, 1530), :released),
    weekly("bell", between(1530, 1615), :released),
    weekly("dunn", between(1700, 1730)),
  ]
  expect join_vacancies(day, "dunn") == [between(1500, 1700)]
}

test "a break between two lessons stays the teacher's" {
  day = [
    weekly("ames", between(1500, 1530), :released),
    weekly("bell", between(1535, 1605), :released),
  ]
  expect join_vacancies(day, "dunn") == [between(1500, 1530), between(1535, 1605)]
}

test "a makeup splits an opening until it's released, and a scrap isn't offered" {
  vacancy = weekly("ames", between(1500, 1600), :released)
  expect join_vacancies([copy vacancy, makeup("bell", between(1515, 1545))], outsider)
    == [between(1500, 1515), between(1545, 1600)]
  expect join_vacancies([copy vacancy, makeup("bell", between(1510, 1540))], outsider)
    == [between(1540, 1600)]
  expect join_vacancies([vacancy, makeup("bell", between(1510, 1540), :released)], outsider)
    == [between(1500, 1600)]
}

test "a family isn't offered its own time, and nobody is offered a canceled lesson's" {
  day = [
    weekly("ames", between(1500, 1530), :released),
    weekly("bell", between(1530, 1600), :released),
    Lesson { ..weekly("cole", between(1600, 1630), :released), is_canceled: true },
  ]
  expect join_vacancies(day, "ames") == [between(1530, 1600)]
}

expect join_vacancies([], "ames").is_empty()

expect join_vacancies([weekly("bell", between(2330, 2400), :released)], "ames")
  == [between(2330, 2400)]
