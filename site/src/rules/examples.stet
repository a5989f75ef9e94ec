// Tables to start from, each of which shows something different.
import ./board { Board }
import ./spreadsheet/reading { read_board }

pub table Example | title: Str      | lesson: Str {
  dinner_rush     | "Dinner rush"   | "The nearest courier is needed elsewhere."
  bridge_closed   | "Bridge closed" | "Nearest-first leaves a customer with nobody."
  short_staffed   | "Short-staffed" | "There are more orders than couriers."
  one_van         | "Only one van"  | "Two orders need the same courier."
  wrong_courier   | "Wrong courier" | "Stars mark who was really sent, and dispatch slipped."
  blank           | "Blank table"   | "Enter your own times."
}

pub fn Example.board(self) -> Board {
  read_board(@csv()) catch _ { panic("every example is a valid table") }
}

fn Example.csv(self) -> Str {
  match self {
    :dinner_rush => """
          , Priya, Quinn, Rosa, Sam, Tom
      Ana ,     4,    25,   25,  11,  26
      Ben ,     9,    22,   23,   x,  20
      Cleo,    21,    11,    8,  13,   6
      Dev ,     6,     x,   26,  21,   8
      Eli ,     6,    15,    x,  23,  12
      """
    :bridge_closed => """
          , Uma, Vik, Wen, Yara
      Femi,   5,  14,   x,   17
      Gus ,   9,   7,  16,    x
      Hana,  13,  10,  12,    x
      Ivo ,   x,  15,   6,   24
      """
    :short_staffed => """
         , Nia, Omar, Pia, Raj, Sol
      Jo ,  18,    9,  21,   7,  15
      Kai,  22,   16,  10,  19,  12
      Lea,  25,   13,  20,  17,  14
      """
    :one_van => """
               , Wedding, Office, Tess, Zoe
      Max (van),      24,     18,    5,  11
      Noor     ,       x,      x,    9,   8
      Otto     ,       x,      x,   16,  12
      Pax      ,       x,      x,   19,  21
      """
    :wrong_courier => """
          , Abe, Bea, Cal, Dot, Eve
      Ravi,   4,  5*,  19,  24,  16
      Suki,  6*,   7,  21,   x,  18
      Theo,  17,  20,   6,   8,  7*
      Una ,  22,   x,   9, 22*,  13
      Vic ,  15,  18, 14*,  25,  10
      """
    :blank => """
               , Order 1, Order 2, Order 3
      Courier 1,        ,        ,
      Courier 2,        ,        ,
      Courier 3,        ,        ,
      """
  }
}
