// Sample results files.

pub const autumn_cup = """
  # Autumn cup
  Red Lion 4-4 Dog & Duck
  the Crown 2–0 Red Lion

  Red  Lion 3-0 Under 18s
  Dog & Duck 0-0 Under 18s
  Under 18s 0-1 the Crown

  """

pub const big_league = """
  Wolverhampton Grammar XI 20-0 Café Zürich
  Wolverhampton Grammar XI 3-3 Marsh Lane A
  Wolverhampton Grammar XI 5-2 Marsh Lane B
  Wolverhampton Grammar XI 1-4 St Mary's
  Café Zürich 2-6 Marsh Lane A
  Café Zürich 4-3 Marsh Lane B
  Café Zürich 2-2 St Mary's
  Marsh Lane A 7-1 Marsh Lane B
  Marsh Lane A 2-3 St Mary's
  Marsh Lane B 5-4 St Mary's

  """

pub const circle = "Oak 1-0 Elm\nElm 1-0 Ash\nAsh 1-0 Oak\n"

pub const kings_cup = "King's 1-0 Mönchengladbach\nپرسپولیس 2-1 საბურთალო\nKing's 0-0 الزمالك\n"
